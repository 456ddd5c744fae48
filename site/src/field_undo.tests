import test_tabs { BrowserTab, css, open_tab }
import ./helpers { answer, saved_pieces }

with test_tabs

const name = "Crate name"
const femur = "Full length, No. 1"
const tibia = "Full length, No. 2"

// Only a real browser has an undo of its own, and asking about layout moves a test to one.
fn open_quarry() -> BrowserTab {
  tab = open_tab("/")
  expect not tab.overflows_horizontally(css("html"))
  tab.click("New crate")
  tab.type(name, "Quarry 7")
  answer(tab, ["Femur", "Left", "Whole", "Can't tell", "Tibia", "Left", "Whole", "Can't tell"])
  tab.click("2. Measure pairs")
  tab
}

test "undoing more than was typed in a measurement leaves the crate and its name alone" {
  tab = open_quarry()
  tab.type(femur, "85")
  for _ in 0..5 { tab.press("ctrl+z") }
  for key in ["8", "5", "0"] { tab.press(key) }
  expect tab.value(femur) == "850" and tab.is_focused(femur) and tab.value(name) == "Quarry 7"
  tab.reload()
  expect tab.value(name) == "Quarry 7" and saved_pieces(tab).size == 2
}

test "undo in an empty measurement changes neither the other one nor the name" {
  tab = open_quarry()
  tab.type(femur, "850")
  tab.press_in(tibia, "ctrl+z")
  expect tab.value(femur) == "850" and tab.value(name) == "Quarry 7" and tab.is_focused(tibia)
}
