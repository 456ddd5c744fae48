import test_tabs { css }
import ../helpers { answer, listed_under, open_with, text_of }
import ../rules/quarry { fossil }

with test_tabs

test "two ends make one animal, and a third end makes two" {
  tab = open_with([])
  expect text_of(tab, "#headline") == "The crate is empty"
  answer(tab, ["Femur", "Left", "Hip end", "Adult"])
  answer(tab, ["Femur", "Left", "Knee end", "Can't tell"])
  expect text_of(tab, "#outcome") == "Added No. 2: left femur, knee end."
  expect text_of(tab, "#headline") == "It could be one animal"

  answer(tab, ["Femur", "Left", "Shaft and knee end", "Juvenile"])
  expect text_of(tab, "#outcome")
    == "Added No. 3: left femur, shaft and knee end. The minimum rises to 2."
  tab.reload()
  expect listed_under(tab, 0) == ["1 left femur, hip end", "2 left femur, knee end"]
  expect text_of(tab, ".summary")
    == "2 pieces, adult, not measured | 1 piece, juvenile, not measured"
}

test "a midline bone isn't asked for its side, going forward or back" {
  tab = open_with([])
  tab.click("Sacrum")
  expect text_of(tab, "#question") == "Which portion survives?" and tab.is_focused(css("#question"))
  tab.click("Back")
  expect text_of(tab, "#question") == "What bone is it?"
}

test "going back changes an answer, and adds nothing meanwhile" {
  tab = open_with([])
  answer(tab, ["Ulna", "Left", "Whole", "Back", "Back", "Right", "Wrist end"])
  expect tab.count(css(".animal")) == 0
  tab.click("Subadult")
  expect listed_under(tab, 0) == ["1 right ulna, wrist end"]
}

test "a double click answers one question" {
  tab = open_with([])
  answer(tab, ["Ulna", "Left", "Whole"])
  tab.double_click("Adult")
  expect text_of(tab, "#question") == "What bone is it?" and listed_under(tab, 0) == ["1 left ulna"]
}

test "a full crate says so" {
  tab = open_with(List.filled(199, fossil(0, :femur, :unknown, :head)))
  answer(tab, ["Ulna", "Left", "Whole", "Adult"])
  expect tab.is_visible("The crate is full, at 200 pieces. Remove one to add another.")
}

test "a hand-edited crate that has run out of numbers says that the piece wasn't added" {
  tab = open_with([fossil(0, :femur, :left)])
  saved = tab.stored(:local, "crate") else panic("the crate was saved")
  tab.store(:local, "crate", saved.replace(`"number":1`, `"number":9223372036854775807`))
  answer(tab, ["Ulna", "Left", "Whole", "Adult"])
  expect text_of(tab, "#outcome") == "That piece wasn't added, since the crate has no room for it."
}
