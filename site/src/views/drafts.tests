import json
import random
import test_tabs { BrowserTab, css, open_tab }
import ../helpers { answer, choose_file, open_sheet, open_with, saved_pieces }
import ../rules/quarry { crate_of, numbered }

with test_tabs

const leg = [numbered(1, :femur, :left), numbered(2, :tibia, :left)]
const other_leg = [numbered(1, :femur, :right), numbered(2, :fibula, :left)]
const femur = "Full length, No. 1"

fn open_file(tab: BrowserTab, pieces: [Piece], name: Str) {
  var crate = crate_of(pieces)
  crate.name = name
  choose_file(tab, json.encode(crate))
  tab.click("Replace")
}

test "a reading for a file's femur isn't on the first crate's after Undo" {
  tab = open_with(leg)
  open_file(tab, each(other_leg, leg), "Other")
  tab.click("2. Measure pairs")
  tab.type(femur, "500")
  tab.click("Undo")
  expect saved_pieces(tab) == leg and tab.value("Crate name") == "Test crate"
  expect tab.value(femur) == "" and tab.value("Full length, No. 2") == ""
  expect tab.is_disabled("Compare")
}

test "a reading waits while a bone is added and undone, and the crate is renamed" {
  tab = open_with(leg)
  tab.click("2. Measure pairs")
  tab.type(femur, "850")
  answer(tab, ["1. Describe bones", "Fibula", "Left", "Whole", "Can't tell", "Undo"])
  tab.type("Crate name", "Quarry 7")
  tab.click("2. Measure pairs")
  expect tab.value(femur) == "850"
}

type Step = type_a_reading | open_a_twin | undo | redo | rename | add_a_bone

// The crates here differ only in their names, to which a renaming adds a mark.
fn crate_in(tab: BrowserTab) -> Text { tab.value("Crate name").replace("!", "") }

fn take_step(tab: BrowserTab, step: Step, turn: Int) {
  match step {
    :type_a_reading => tab.type(femur, "{500 + turn}")
    :open_a_twin => open_file(tab, leg, "Twin {turn}")
    :undo => if not tab.is_disabled("Undo") { tab.click("Undo") }
    :redo => if not tab.is_disabled("Redo") { tab.click("Redo") }
    :rename => tab.type("Crate name", "{tab.value("Crate name")}!")
    :add_a_bone => answer(tab, ["1. Describe bones", "Ulna", "Left", "Whole", "Can't tell"])
  }

  tab.click("2. Measure pairs")
}

test "whatever two tabs do, a reading shows for just as long as its own crate is on the bench" {
  set_time_limit(2m)
  var rng = random.new(u64(each(0..10)))
  tabs = [open_with(leg), open_tab("/")]
  for tab in tabs { tab.click("2. Measure pairs") }

  var waiting: List<Text> = ["", ""], user = 0
  for turn in 0..30 {
    if rng.below(4) == 0 { user = 1 - user }
    step = if rng.below(4) == 0 { Step.type_a_reading } else { Step.all[rng.below(Step.all.size)] }
    before = crate_in(tabs[user])
    take_step(tabs[user], step, turn)
    if step == :type_a_reading { waiting[user] = "{500 + turn}" }
    if crate_in(tabs[user]) != before { waiting = ["", ""] }
    expect tabs.map(tab => tab.value(femur)) == waiting
  }
}

test "a half-made correction isn't carried over to the crate that another tab opens" {
  tab = open_with(leg)
  open_sheet(tab, 1)
  tab.click("Correct or measure")
  tab.type(femur, "500")
  open_file(open_tab("/"), leg, each("Other", "Test crate"))
  if tab.count(css("dialog form")) == 0 { tab.click("Correct or measure") }
  expect tab.value(femur) == ""
}

test "what was typed as one crate's name can't be undone in another's" {
  tab = open_with(leg)
  tab.type("Crate name", "Quarry 7")
  open_file(tab, other_leg, "Quarry 7")
  tab.press_in("Crate name", "ctrl+z")
  expect tab.value("Crate name") == "Quarry 7"
}

test "a reading stays with its own crate when the browser can save nothing more" {
  tab = open_with(leg)
  tab.set_storage_full(true)
  open_file(tab, leg, "Other")
  tab.click("2. Measure pairs")
  tab.type(femur, "500")
  expect tab.value("Crate name") == "Other"
  tab.click("Undo")
  expect tab.value("Crate name") == "Test crate" and tab.value(femur) == ""
}
