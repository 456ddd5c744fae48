import test_tabs { BrowserTab, css, open_tab }
import ../helpers { answer, saved_pieces }

with test_tabs

const windows = [(1366, 768), (1536, 730), (1280, 600), (960, 500), (320, 500)]

// Turns the wheel until the control is in the window, and points at each of its edges. That fails
// if one is cut off or covered. A test's own click would scroll in ways that a mouse can't.
fn reach(tab: BrowserTab, target: Str, window_height: Int) {
  for _ in 0..3 {
    place = tab.bounding_box(target)
    off_center = place.y + place.height / 2.0 - F64(window_height) / 2.0
    tab.scroll_by(css(".interview"), 0.0, off_center)
  }

  place = tab.bounding_box(target)
  expect place.y >= 0.0 and place.y + place.height <= F64(window_height)
  (width, height) = (place.width, place.height)
  for (x, y) in [
    (0.5 * width, 2.0),
    (0.5 * width, height - 2.0),
    (2.0, 0.5 * height),
    (width - 2.0, 0.5 * height),
  ] {
    tab.point_at(target, x, y)
  }
}

test "a mouse can go from measuring pairs back to describing bones, in a short window" {
  (width, height) = each(windows)
  tab = open_tab("/")
  tab.resize(width, height)
  answer(tab, ["New crate", "Femur", "Left", "Whole", "Can't tell"])
  answer(tab, ["Tibia", "Left", "Whole", "Can't tell"])
  for label in [
    "2. Measure pairs", "1. Describe bones", "Fibula", "Left", "Whole", "Can't tell",
    "2. Measure pairs",
  ] {
    reach(tab, label, height)
    tab.click(label)
  }

  for label in ["Full length, No. 1", "Full length, No. 2", "Compare"] { reach(tab, label, height) }
  expect saved_pieces(tab).size == 3
}

test "a first visit in a short window has both tabs" {
  tab = open_tab("/")
  tab.resize(1280, 600)
  for label in ["1. Describe bones", "2. Measure pairs"] { reach(tab, label, 600) }
}
