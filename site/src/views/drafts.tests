import json
import test_tabs { BrowserTab, css }
import ../helpers { answer, choose_file, open_with, saved_pieces }
import ../rules/quarry { crate_of, fossil }

with test_tabs

const leg = [fossil(1, :femur, :left), fossil(2, :tibia, :left)]
const other_leg = [fossil(1, :femur, :right), fossil(2, :fibula, :left)]
const femur = "Full length, No. 1"

fn open_file(tab: BrowserTab, pieces: [Piece], name: Str) {
  var crate = crate_of(pieces)
  crate.name = name
  choose_file(tab, json.encode(crate))
  tab.click("Replace")
}

test "a reading for a file's femur isn't on the first crate's after Undo" {
  tab = open_with(leg)
  open_file(tab, each(other_leg, leg), "Other")
  tab.click("2. Measure pairs")
  tab.type(femur, "500")
  tab.click("Undo")
  expect saved_pieces(tab) == leg and tab.value("Crate name") == "Test crate"
  expect tab.value(femur) == "" and tab.value("Full length, No. 2") == ""
  expect tab.is_disabled("Compare")
}

test "a reading waits while a bone is added and undone, and the crate is renamed" {
  tab = open_with(leg)
  tab.click("2. Measure pairs")
  tab.type(femur, "850")
  answer(tab, ["1. Describe bones", "Fibula", "Left", "Whole", "Can't tell", "Undo"])
  tab.type("Crate name", "Quarry 7")
  tab.click("2. Measure pairs")
  expect tab.value(femur) == "850"
}
