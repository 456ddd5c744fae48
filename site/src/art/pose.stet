// Where each bone lies on the skeleton. The animal strides to the left, so its left side is the
// nearer one. The limbs are spread and enlarged, so that every bone can be seen.
import ../rules/anatomy { Bone, Side }

pub data Point { x: F64, y: F64 }

// A bone's place, from its head to its tail.
pub data Slot { bone: Bone, side: Side, head: Point, tail: Point }

fn slot(bone: Bone, side: Side, head: (Int, Int), tail: (Int, Int)) -> Slot {
  Slot {
    bone,
    side,
    head: Point { x: F64(head.0), y: F64(head.1) },
    tail: Point { x: F64(tail.0), y: F64(tail.1) },
  }
}

// The far side comes first, so that the near side is drawn over it.
pub const slots: List<Slot> = [
  slot(:dentary, :right, (30, 138), (104, 122)),
  slot(:scapula, :right, (228, 182), (262, 108)),
  slot(:humerus, :right, (224, 186), (204, 230)),
  slot(:ulna, :right, (204, 235), (164, 236)),
  slot(:pubis, :right, (404, 142), (326, 204)),
  slot(:ischium, :right, (484, 138), (564, 182)),
  slot(:femur, :right, (456, 142), (476, 250)),
  slot(:tibia, :right, (476, 254), (552, 314)),
  slot(:fibula, :right, (490, 248), (560, 303)),
  slot(:metatarsal, :right, (558, 317), (566, 367)),
  slot(:braincase, :midline, (120, 72), (160, 76)),
  slot(:sacrum, :midline, (398, 104), (488, 104)),
  slot(:dentary, :left, (46, 166), (116, 138)),
  slot(:scapula, :left, (256, 188), (308, 120)),
  slot(:humerus, :left, (260, 194), (274, 241)),
  slot(:ulna, :left, (274, 246), (238, 266)),
  slot(:pubis, :left, (414, 150), (358, 234)),
  slot(:ischium, :left, (474, 148), (534, 216)),
  slot(:femur, :left, (436, 142), (402, 246)),
  slot(:tibia, :left, (398, 250), (408, 342)),
  slot(:fibula, :left, (413, 252), (421, 339)),
  slot(:metatarsal, :left, (410, 345), (372, 377)),
]

// The SVG transform that lays a bone's outline in this slot.
pub fn Slot.transform(self) -> Text {
  across = (@tail.x - @head.x) / 100.0
  down = (@tail.y - @head.y) / 100.0
  "matrix({across} {down} {-down} {across} {@head.x} {@head.y})"
}
