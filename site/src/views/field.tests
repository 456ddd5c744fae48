import random
import test_tabs { BrowserTab, css, open_tab }
import ../helpers { answer, saved_crate, saved_pieces }
import ../rules/crate { Crate }

with test_tabs

const name = "Crate name"
const femur = "Full length, No. 1"
const tibia = "Full length, No. 2"

// Only a real browser has an undo of its own, and asking about layout moves a test to one.
fn open_quarry() -> BrowserTab {
  tab = open_tab("/")
  expect not tab.overflows_horizontally(css("html"))
  tab.click("New crate")
  tab.type(name, "Quarry 7")
  answer(tab, ["Femur", "Left", "Whole", "Can't tell", "Tibia", "Left", "Whole", "Can't tell"])
  tab.click("2. Measure pairs")
  tab
}

test "undoing more than was typed in a measurement leaves the crate and its name alone" {
  tab = open_quarry()
  tab.type(femur, "85")
  for _ in 0..5 { tab.press("ctrl+z") }
  for key in ["8", "5", "0"] { tab.press(key) }
  expect tab.value(femur) == "850" and tab.is_focused(femur) and tab.value(name) == "Quarry 7"
  tab.reload()
  expect tab.value(name) == "Quarry 7" and saved_pieces(tab).size == 2
}

test "undo in an empty measurement changes neither the other one nor the name" {
  tab = open_quarry()
  tab.type(femur, "850")
  tab.press_in(tibia, "ctrl+z")
  expect tab.value(femur) == "850" and tab.value(name) == "Quarry 7" and tab.is_focused(tibia)
}

type Sheet = closed | correcting | linking

// Types in the page's own fields, then opens a sheet, and returns all the fields that can be used.
fn open_fields(tab: BrowserTab, sheet: Sheet) -> List<Text> {
  tab.type(tibia, "720")
  tab.click("Inventory")
  if sheet == :closed { return [name, femur, tibia, "Search the pieces"] }
  tab.click("Open No. 1")
  tab.click(if sheet == :correcting { "Correct or measure" } else { "Lay articulated…" })
  if sheet == :linking { return [css("#other-piece")] }
  [css("dialog .calipers input[inputmode]"), "Field number or note"]
}

const text_fields = "input:not([type=checkbox], [type=file])"

// Typing in the name's field is saved at once, so the name is checked by its field alone.
fn saved_but_for_name(tab: BrowserTab) -> Crate {
  var crate = saved_crate(tab)
  crate.name = ""
  crate
}

// All that a key in the field `used` must leave alone: the other fields, including any behind the
// sheet, and the saved crate.
fn all_but(used: Str, fields: [Text], tab: BrowserTab) -> (List<Text>, Crate) {
  behind: List<Text> =
    [name, femur, tibia].map(it => css(".page > :not(dialog) input[aria-label='{it}']"))
  others = if fields.has(name) {
    fields.filter(it => it != used)
  } else {
    fields.filter(it => it != used) + behind
  }

  (others.map(it => tab.value(it)), saved_but_for_name(tab))
}

test "typing, undo and redo change only their own field, to what it has held" {
  set_time_limit(3m)
  sheet = each(Sheet.all)
  tab = open_quarry()
  fields = open_fields(tab, sheet)
  expect tab.count(css(if sheet == :closed { text_fields } else { "dialog {text_fields}" }))
    == fields.size

  var rng = random.new(7), held = fields.map(it => Set.of(["", tab.value(it)]))
  for _ in 0..12 * fields.size {
    at = rng.below(fields.size)
    key = ["{rng.below(10)}", "backspace", "ctrl+z", "ctrl+shift+z", "ctrl+y"][
      [0, 0, 0, 1, 2, 2, 2, 3, 4][rng.below(9)]
    ]
    before = all_but(fields[at], fields, tab)
    tab.press_in(fields[at], key)
    expect tab.is_focused(fields[at]) and all_but(fields[at], fields, tab) == before
    if not key.starts_with("ctrl") { held[at].add(tab.value(fields[at])) }
    expect held[at].has(tab.value(fields[at]))
  }
}

test "each field undoes and redoes all that was typed there, whatever was typed elsewhere since" {
  set_time_limit(3m)
  tab = open_quarry()
  fields = open_fields(tab, each(Sheet.all))
  for at, field in fields { tab.type(field, "{at + 1}5") }
  for at, field in fields {
    for _ in 0..4 { tab.press_in(field, "ctrl+z") }
    expect tab.value(field) == ""
    for _ in 0..4 { tab.press("ctrl+shift+z") }
    expect tab.value(field) == "{at + 1}5"
  }
}

test "undo on a sheet's button or list changes no field" {
  tab = open_quarry()
  fields = open_fields(tab, :correcting)
  if each(true, false) { tab.type("Field number or note", "HC") }
  before = all_but("", fields, tab)
  tab.focus(each("Cancel", "Maturity"))
  for _ in 0..4 { tab.press("ctrl+z") }
  expect all_but("", fields, tab) == before
}

test "a run of typing is one step, until the caret moves or the field is left" {
  tab = open_quarry()
  tab.type(femur, "85")
  if each(true, false) { tab.press("left") } else { tab.focus(tibia) }
  for key in ["0", "0"] { tab.press_in(femur, key) }
  tab.press("ctrl+z")
  expect tab.value(femur) == "85"
  tab.press("ctrl+z")
  expect tab.value(femur) == ""
}

test "a name that's undone is saved, but one that wasn't typed here can't be undone" {
  tab = open_tab("/")
  tab.click("New crate")
  tab.type(name, "Quarry 7 ")
  tab.press("tab")
  tab.press_in(name, "ctrl+z")
  other = open_tab("/")
  expect other.value(name) == ""

  tab.press("ctrl+shift+z")
  other.type(name, "Jacket 12")
  for _ in 0..3 { tab.press_in(name, "ctrl+z") }
  expect tab.value(name) == "Jacket 12"
}

test "the Inventory follows a search that's undone, however long it was" {
  tab = open_quarry()
  tab.click("Inventory")
  tab.paste("Search the pieces", "x".repeat(5000))
  expect tab.count(css("#inventory .letter")) == 0
  tab.press("ctrl+z")
  expect tab.count(css("#inventory .letter")) == 2
}
