// The rest of the animal, which is only a backdrop for the bones that are counted.
import ./pose { Point }

pub const silhouette = `
  M16,96 C14,78 34,66 62,58 C80,52 92,46 100,34 C110,32 116,42 124,44 C150,40 176,48 200,62 C226,78
  246,84 280,82 C340,74 400,68 450,68 C520,70 590,84 660,90 C740,96 820,80 890,36 C836,102 756,130
  668,142 C630,150 596,168 572,190 C556,208 536,222 512,232 C524,262 556,284 574,306 C582,326
  580,352 580,372 C580,382 572,388 560,388 L516,388 C526,378 542,376 552,368 L546,328 C516,310
  484,294 462,268 C454,256 448,246 444,238 C436,252 436,270 436,290 C434,312 430,330 428,350
  C416,366 398,378 382,388 L312,388 C326,376 348,374 364,368 L394,338 C388,308 378,280 382,250
  C350,252 320,240 290,226 C290,240 288,252 280,258 L240,278 C232,288 222,298 208,302 C204,284
  214,266 230,258 L258,240 L248,212 L232,206 C226,222 218,240 208,246 L166,246 C154,254 142,262
  128,262 C130,244 144,228 162,226 L194,222 L208,184 C200,160 182,144 162,140 C130,156 90,168 52,180
  C42,178 36,170 36,162 L24,144 L24,130 L96,116 L28,116 C20,112 16,104 16,96Z
  `

// The silhouette's size, and the transform that puts its snout over the origin and its feet on y
// = 0.
pub const full_length = 874.0
pub const full_height = 354.0
pub const to_origin = "translate(-16 -388)"

// A person who is 175 units tall, standing on y = 0.
pub const person = `
  M30,-175 a11,12 0 1 0 0.1,0Z M14,-147 H46 Q54,-146 55,-136 L58,-84 H50 L46,-126 L44,0 H33 L30,-78
  L27,0 H16 L14,-126 L10,-84 H2 L5,-136 Q6,-146 14,-147Z
  `

// The openings are the nostril, the one before the eye, the eye and the one behind it.
pub const skull = `
  M22,96 C22,80 40,72 64,65 C82,60 94,54 102,41 C110,42 114,50 122,52 C138,50 152,54 158,62 C158,80
  156,100 160,116 L148,118 L112,110 L96,108 L92,117 L88,108 L80,108 L76,120 L71,108 L64,108 L60,121
  L55,108 L48,108 L44,120 L40,108 L35,108 L32,117 L28,107 C24,104 22,100 22,96Z M32,90 C36,82 48,78
  54,80 C52,86 40,92 32,90Z M64,94 C68,80 84,70 98,68 C100,78 100,90 96,98 C84,100 72,98 64,94Z
  M107,66 C112,60 120,62 120,70 C119,82 116,94 111,100 C108,90 106,76 107,66Z M132,90 L146,90
  C148,96 148,104 146,108 L130,104Z
  `

pub const other_bones = `
  M112,130 C126,124 144,120 162,120 C162,130 140,142 121,148 L111,138Z M380,122 C376,100 392,86
  420,84 C456,82 490,88 510,100 L508,124 L484,128 L478,138 L466,138 C460,126 432,126 424,140
  L408,144 L402,128 L390,138Z
  `

// Fingers and toes, which are drawn as thick lines.
pub const digits = `
  M160,235 L146,233 L136,241 M160,237 L146,243 L135,255 M161,239 L153,249 L148,257 M234,266 L221,270
  L214,280 M235,268 L223,280 L213,295 M237,270 L231,282 L227,290 M368,379 L346,380 L322,385 M370,382
  L344,386 M565,371 L548,380 L526,385 M567,372 L560,383 L546,386
  `

// Each stretch of the backbone is a cubic Bézier curve.
data Curve { from: Point, leaving: Point, arriving: Point, to: Point }

fn curve(numbers: [Int; 8]) -> Curve {
  points = numbers.chunks(2).map(pair => Point { x: F64(pair[0]), y: F64(pair[1]) })
  Curve { from: points[0], leaving: points[1], arriving: points[2], to: points[3] }
}

fn Curve.at(self, t: F64) -> Point {
  u = 1.0 - t
  (a, b, c, d) = (u * u * u, 3.0 * u * u * t, 3.0 * u * t * t, t * t * t)
  Point {
    x: a * @from.x + b * @leaving.x + c * @arriving.x + d * @to.x,
    y: a * @from.y + b * @leaving.y + c * @arriving.y + d * @to.y,
  }
}

const neck = curve([162, 78, 196, 76, 210, 114, 256, 116])
const back = curve([256, 116, 300, 117, 340, 108, 396, 108])
const tail = curve([490, 110, 640, 112, 760, 150, 880, 48])

// Draws `count` vertebrae along a curve, with heights that go evenly from `first` to `last`.
fn vertebrae(along: Curve, count: Int, first: F64, last: F64, has_chevrons: Bool = false) -> Text {
  var path = ""
  for index in 0..count {
    start = F64(index) / F64(count)
    (from, to) = (along.at(start), along.at(F64(index + 1) / F64(count)))
    height = first + (last - first) * start
    path.add(polygon(vertebra, from, to, height))
    if has_chevrons { path.add(polygon(chevron, from, to, height)) }
  }

  path
}

// These are in percent, of a vertebra's length and of its height.
const vertebra: List<(Int, Int)> = [
  (6, -18), (30, -30), (38, -96), (84, -100), (74, -30), (94, -18), (94, 28), (50, 18), (6, 28),
]

const chevron: List<(Int, Int)> = [(80, 36), (108, 36), (160, 112), (140, 116)]

fn polygon(corners: [(Int, Int)], from: Point, to: Point, height: F64) -> Text {
  (across, down) = (to.x - from.x, to.y - from.y)
  stretch = height / (across * across + down * down).sqrt()
  points = corners.map(((x, y)) => {
    (forward, sideways) = (F64(x) / 100.0, F64(y) / 100.0 * stretch)
    spelled(
      from.x + across * forward - down * sideways,
      from.y + down * forward + across * sideways,
    )
  })

  "M{points.join(" ")}Z"
}

fn spelled(x: F64, y: F64) -> Text { "{x.to_fixed(1)},{y.to_fixed(1)}" }

fn rib(index: Int, length: F64) -> Text {
  top = back.at(F64(index) / 10.0)
  "M{spelled(top.x + 6.0, top.y + 6.0)} q{spelled(-12.0, length * 0.5)} {spelled(length * 0.16, length)}"
}

pub const backbone = vertebrae(neck, 8, 18.0, 24.0)
  + vertebrae(back, 10, 25.0, 28.0)
  + vertebrae(tail, 32, 30.0, 3.0, has_chevrons: true)

const rib_lengths: List<F64> = [62.0, 80.0, 92.0, 96.0, 94.0, 84.0, 68.0, 50.0, 34.0]

pub const ribs = List.filled_by(rib_lengths.size, index => rib(index, rib_lengths[index])).join(" ")
