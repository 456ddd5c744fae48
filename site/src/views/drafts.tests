import random
import test_tabs { BrowserTab, css, open_tab }
import ../helpers {
  answer, choose_file, correct, hip_width, knee_width, open_file, open_sheet, open_two_ends,
  open_with, saved_pieces,
}
import ../rules/quarry { numbered }

with test_tabs

const leg = [numbered(1, :femur, :left), numbered(2, :tibia, :left)]
const other_leg = [numbered(1, :femur, :right), numbered(2, :fibula, :left)]
const femur = "Full length, No. 1"

test "a reading that's typed stays while the other piece is corrected" {
  tab = open_two_ends()
  tab.type(hip_width, "200")
  correct(tab, 2, "Maturity", "Adult")
  expect tab.value(hip_width) == "200"
}

type Detour =
  | look_at_the_questions
  | describe_a_bone
  | write_a_note
  | change_a_side
  | allow_crushing

fn take_detour(tab: BrowserTab, detour: Detour) {
  match detour {
    :look_at_the_questions => answer(tab, ["1. Describe bones", "2. Measure pairs"])
    :describe_a_bone =>
      answer(tab, ["1. Describe bones", "Ulna", "Left", "Whole", "Adult", "2. Measure pairs"])
    :write_a_note => correct(tab, 1, "Field number or note", "HC")
    :change_a_side => {
      // The two are still asked about, but no longer as parts of one bone.
      correct(tab, 2, "Side", "Right")
      tab.press("ctrl+z")
    }
    :allow_crushing => answer(tab, ["Sizes", "Crushed", "Skeletons"])
  }
}

test "what's been entered for a pair is there after any detours, and is what gets saved" {
  set_time_limit(2m)
  (one, other) = (each(Detour.all), each(Detour.all))
  tab = open_two_ends()
  tab.type(hip_width, "200")
  take_detour(tab, one)
  tab.click("No. 2 can't be measured")
  take_detour(tab, other)
  expect tab.value(hip_width) == "200" and tab.is_checked("No. 2 can't be measured")
  tab.click("Compare")
  expect saved_pieces(tab)[..2].map(piece => piece.measurement) == [:taken(200), :impossible]
}

type Swap = other_bone | other_portion | other_piece | other_crate

test "a typed reading never turns up for something else that has the same number" {
  tab = open_two_ends()
  tab.type(knee_width, "170")
  match each(Swap.all) {
    :other_bone => correct(tab, 2, "Bone", "Tibia")
    :other_portion => correct(tab, 2, "Portion", "Shaft")
    :other_piece => {
      open_sheet(tab, 2)
      answer(tab, ["Remove", "1. Describe bones", "Femur", "Left", "Knee end", "Can't tell"])
    }
    :other_crate => {
      twin = (tab.stored(:local, "crate") else panic("it's saved")).replace("Test crate", "Twin")
      choose_file(tab, twin)
      tab.click("Replace")
    }
  }

  tab.click("2. Measure pairs")
  expect tab.value(css("input[aria-label$='No. 2']")) == "" and tab.is_disabled("Compare")
}

test "a reading for a file's femur isn't on the first crate's after Undo" {
  tab = open_with(leg)
  open_file(tab, each(other_leg, leg), "Other")
  tab.click("2. Measure pairs")
  tab.type(femur, "500")
  tab.click("Undo")
  expect saved_pieces(tab) == leg and tab.value("Crate name") == "Test crate"
  expect tab.value(femur) == "" and tab.value("Full length, No. 2") == ""
  expect tab.is_disabled("Compare")
}

test "a reading waits while a bone is added and undone, and the crate is renamed" {
  tab = open_with(leg)
  tab.click("2. Measure pairs")
  tab.type(femur, "850")
  answer(tab, ["1. Describe bones", "Fibula", "Left", "Whole", "Can't tell", "Undo"])
  tab.type("Crate name", "Quarry 7")
  tab.click("2. Measure pairs")
  expect tab.value(femur) == "850"
}

type Step = type_a_reading | open_a_twin | undo | redo | rename | add_a_bone

// The crates here differ only in their names, to which a renaming adds a mark.
fn crate_in(tab: BrowserTab) -> Text { tab.value("Crate name").replace("!", "") }

fn take_step(tab: BrowserTab, step: Step, turn: Int) {
  match step {
    :type_a_reading => tab.type(femur, "{500 + turn}")
    :open_a_twin => open_file(tab, leg, "Twin {turn}")
    :undo => if not tab.is_disabled("Undo") { tab.click("Undo") }
    :redo => if not tab.is_disabled("Redo") { tab.click("Redo") }
    :rename => tab.type("Crate name", "{tab.value("Crate name")}!")
    :add_a_bone => answer(tab, ["1. Describe bones", "Ulna", "Left", "Whole", "Can't tell"])
  }

  tab.click("2. Measure pairs")
}

test "whatever two tabs do, a reading shows for just as long as its own crate is on the bench" {
  set_time_limit(2m)
  var rng = random.new(u64(each(0..10)))
  tabs = [open_with(leg), open_tab("/")]
  for tab in tabs { tab.click("2. Measure pairs") }

  var waiting: List<Text> = ["", ""], user = 0
  for turn in 0..30 {
    if rng.below(4) == 0 { user = 1 - user }
    step = if rng.below(4) == 0 { Step.type_a_reading } else { Step.all[rng.below(Step.all.size)] }
    before = crate_in(tabs[user])
    take_step(tabs[user], step, turn)
    if step == :type_a_reading { waiting[user] = "{500 + turn}" }
    if crate_in(tabs[user]) != before { waiting = ["", ""] }
    expect tabs.map(tab => tab.value(femur)) == waiting
  }
}

test "a reading stays with its own crate when the browser can save nothing more" {
  tab = open_with(leg)
  tab.set_storage_full(true)
  open_file(tab, leg, "Other")
  tab.click("2. Measure pairs")
  tab.type(femur, "500")
  expect tab.value("Crate name") == "Other"
  tab.click("Undo")
  expect tab.value("Crate name") == "Test crate" and tab.value(femur) == ""
}
