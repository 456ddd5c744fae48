import test_tabs { css, open_blank_tab, open_tab, role }
import ../helpers { answer, listed_under, open_file, open_sheet, open_with, text_of }
import ../rules/quarry { fossil }

with test_tabs

test "a new crate is empty, can be named, and drops a half-described bone" {
  tab = open_tab("/")
  answer(tab, ["Femur", "Left", "New crate"])
  expect text_of(tab, "#headline") == "The crate is empty"
  expect text_of(tab, "#question") == "What bone is it?"
  tab.type("Crate name", " Jacket 12 ")
  tab.press("enter")
  tab.reload()
  expect tab.value("Crate name") == "Jacket 12"
}

test "one's own crate isn't replaced without asking, and can be brought back" {
  tab = open_with([fossil(:ulna, :left)])
  answer(tab, ["New crate", "Cancel"])
  expect listed_under(tab, 0) == ["1 left ulna"]
  answer(tab, ["Practice crates", "Three worn shins", "Replace"])
  expect text_of(tab, "#headline") == "It won't go together as one"
  tab.click("Undo")
  expect listed_under(tab, 0) == ["1 left ulna"] and tab.is_disabled("Undo")
}

test "bones of one's own in a practice crate aren't replaced without asking either" {
  tab = open_tab("/")
  answer(tab, ["Ulna", "Left", "Whole", "Adult", "New crate"])
  expect tab.is_visible("Replace this crate?")
}

test "undo takes back an answer and its news, and redo restores it" {
  tab = open_with([fossil(:ulna, :left)])
  answer(tab, ["Ulna", "Left", "Whole", "Adult"])
  expect tab.has_text(css("#outcome"), "rises to 2")
  tab.press("ctrl+z")
  expect text_of(tab, "#outcome") == "" and text_of(tab, "#headline") == "It could be one animal"
  tab.press("ctrl+shift+z")
  expect text_of(tab, "#headline") == "At least 2 animals"
  tab.click("Undo")
  tab.click("Redo")
  tab.reload()
  expect text_of(tab, "#headline") == "At least 2 animals"
}

test "only the last hundred changes can be undone" {
  set_time_limit(2m)
  tab = open_tab("/")
  tab.click("Sizes")
  for turn in 0..101 {
    tab.click(if turn % 2 == 0 { "Crushed" } else { "Pristine" })
  }

  for _ in 0..100 {
    expect tab.is_enabled("Undo")
    tab.click("Undo")
  }

  expect tab.is_disabled("Undo") and text_of(tab, ".segmented [aria-pressed=true]") == "Crushed"
}

test "two tabs describe bones at once, and neither can undo the other's" {
  one = open_with([])
  other = open_tab("/")
  answer(one, ["Ulna", "Left", "Whole"])
  answer(other, ["Tibia", "Right", "Whole", "Adult"])
  one.click("Adult")
  expect listed_under(other, 0) == ["1 right tibia", "2 left ulna"] and other.is_disabled("Undo")
  one.click("Undo")
  expect listed_under(other, 0) == ["1 right tibia"]
}

test "a damaged save is reported" {
  tab = open_blank_tab()
  tab.store(:local, "crate", "[")
  tab.visit("/")
  expect tab.is_visible("The saved crate couldn't be read, so this is the practice one.")
}

test "a bone of one's own that takes a removed practice bone's number isn't replaced unasked" {
  tab = open_tab("/")
  open_sheet(tab, 18)
  answer(tab, ["Remove", "Ulna", "Left", "Whole", "Adult"])
  expect text_of(tab, "#outcome") == "Added No. 18: left ulna."
  tab.click("New crate")
  expect tab.is_visible("Replace this crate?")
}

test "a note on a practice bone isn't replaced unasked" {
  tab = open_tab("/")
  open_sheet(tab, 1)
  tab.click("Correct or measure")
  tab.type("Field number or note", "HC-1")
  answer(tab, ["Save", "Close", "New crate"])
  expect tab.is_visible("Replace this crate?")
}

test "a name that's typed is saved without leaving its field" {
  tab = open_with([])
  tab.type("Crate name", "Jacket 12")
  tab.reload()
  expect tab.value("Crate name") == "Jacket 12"
}

type Afterward = nothing | enter | tab_away | hide

test "any name is saved as it shows, whatever comes next, and is one step to undo" {
  set_time_limit(2m)
  (edge, middle) = (each("", " ", "é"), each("", " ", "  ", "é"))
  name = "{edge}J{middle}7{edge}"
  tab = open_with([])
  answer(tab, ["Ulna", "Left", "Whole", "Adult"])
  tab.type("Crate name", name)
  match each(Afterward.all) {
    :nothing => expect tab.value("Crate name") == name
    :enter => tab.press("enter")
    :tab_away => tab.press("tab")
    :hide => tab.hide()
  }

  expect open_tab("/").value("Crate name").trim() == name.trim()
  tab.show()
  tab.click(role(:button, "Undo"))
  expect tab.value("Crate name") == "Test crate" and listed_under(tab, 0) == ["1 left ulna"]
}

test "a name that's typed after an undo is a step of its own" {
  tab = open_with([])
  answer(tab, ["Ulna", "Left", "Whole", "Adult"])
  tab.type("Crate name", "One")
  tab.click("Undo")
  tab.type("Crate name", "Two")
  expect tab.is_disabled("Redo")
  tab.click("Undo")
  expect tab.value("Crate name") == "Test crate" and listed_under(tab, 0) == ["1 left ulna"]
}

test "what was typed as one crate's name can't be undone in another's" {
  tab = open_with([fossil(:femur, :left), fossil(:tibia, :left)])
  tab.type("Crate name", "Quarry 7")
  open_file(tab, [fossil(:femur, :right), fossil(:fibula, :left)], "Quarry 7")
  tab.press_in("Crate name", "ctrl+z")
  expect tab.value("Crate name") == "Quarry 7"
}
