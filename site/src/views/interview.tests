import test_tabs { BrowserTab, css, open_tab }
import ../helpers { answer, open_with, saved_pieces }
import ../rules/anatomy { Bone, Portion }
import ../rules/quarry { fossil }
import ../wording/words { capitalized }

with test_tabs

const windows = [(1366, 768), (1536, 730), (1280, 600), (960, 500), (320, 500)]

// How far the control is above (if negative) or below what shows of the interview.
fn out_of_sight(tab: BrowserTab, target: Str, window_height: Int) -> F64 {
  (place, card) = (tab.bounding_box(target), tab.bounding_box(css(".interview")))
  (top, bottom) = (max(card.y, 0.0), min(card.y + card.height, F64(window_height)))
  if place.y < top { place.y - top } else { max(place.y + place.height - bottom, 0.0) }
}

// Turns the wheel until the control shows, and points at each of its edges. That fails if one is
// cut off or covered. A test's own click would scroll in ways that a mouse can't.
fn reach(tab: BrowserTab, target: Str, window_height: Int) {
  for _ in 0..3 {
    distance = out_of_sight(tab, target, window_height)
    if distance == 0.0 { break }
    tab.scroll_by(css(".interview"), 0.0, distance + if distance < 0.0 { -50.0 } else { 50.0 })
  }

  expect out_of_sight(tab, target, window_height) == 0.0
  place = tab.bounding_box(target)
  (width, height) = (place.width, place.height)
  for (x, y) in [
    (0.5 * width, 2.0),
    (0.5 * width, height - 2.0),
    (2.0, 0.5 * height),
    (width - 2.0, 0.5 * height),
  ] {
    tab.point_at(target, x, y)
  }
}

test "a mouse can go from measuring pairs back to describing bones, in a short window" {
  set_time_limit(2m)
  (width, height) = each(windows)
  tab = open_tab("/")
  tab.resize(width, height)
  answer(tab, ["New crate", "Femur", "Left", "Whole", "Can't tell"])
  answer(tab, ["Tibia", "Left", "Whole", "Can't tell"])
  for label in [
    "2. Measure pairs", "1. Describe bones", "Fibula", "Left", "Whole", "Can't tell",
    "2. Measure pairs",
  ] {
    reach(tab, label, height)
    tab.click(label)
  }

  tab.type("Full length, No. 1", "850")
  for label in ["Full length, No. 1", "Full length, No. 2", "Compare"] { reach(tab, label, height) }
  expect saved_pieces(tab).size == 3
}

test "a first visit in a short window has both tabs" {
  tab = open_tab("/")
  tab.resize(1280, 600)
  for label in ["1. Describe bones", "2. Measure pairs"] { reach(tab, label, 600) }
}

// The labels are all of the interview's controls, apart from its tabs.
fn reach_all(tab: BrowserTab, labels: [Text], window_height: Int) {
  expect tab.count(css(".interview :is(button, input, select, a)")) == labels.size + 2
  for label in labels { reach(tab, label, window_height) }
  for label in ["1. Describe bones", "2. Measure pairs"] { reach(tab, label, window_height) }
  expect not tab.overflows_horizontally(css("html, .interview, .interview [role=tablist]"))
}

// The interview moves beside the findings at a width of 960.
test "every control of the interview is whole and in a mouse's reach, at every question" {
  set_time_limit(3m)
  (width, height) = each((320, 500), (959, 500), (960, 500), (960, 780), (1920, 640))
  tab = open_tab("/")
  tab.resize(width, height)
  tab.click("2. Measure pairs")
  tab.type("Width of the knee end, No. 4", "1")
  reach_all(
    tab,
    [
      css(".specimen:nth-of-type(2) .piece"),
      css(".specimen:nth-of-type(3) .piece"),
      "Width of the knee end, No. 4",
      "No. 4 can't be measured",
      "Read the calipers on No. 4",
      "Compare",
    ],
    height,
  )

  // The news of a comparison takes room too.
  answer(tab, ["Compare", "1. Describe bones"])
  reach_all(tab, Bone.all.map(bone => capitalized(bone.label)), height)
  tab.click("Metatarsal III")
  reach_all(tab, ["Back", "Left", "Right", "Can't tell"], height)
  tab.click("Can't tell")
  portions = Portion.all.map(portion => capitalized(words.portion_name(:metatarsal, portion)))
  reach_all(tab, portions + ["Back"], height)
  tab.click("Ankle end and shaft")
  reach_all(tab, ["Back", "Juvenile", "Subadult", "Adult", "Old adult", "Can't tell"], height)
}

test "a long name doesn't push a piece's field out of its box, in the narrowest window" {
  tab = open_with([fossil(:metatarsal, :unknown, :head), fossil(:braincase, :midline, :head)])

  // A scroll bar can take 15 of the window's 320 px.
  tab.resize(305, 500)
  tab.click("2. Measure pairs")
  expect not tab.overflows_horizontally(css(".specimen"))
}
