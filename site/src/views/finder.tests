import test_tabs { BrowserTab, css }
import ../helpers { link_to, open_sheet, open_with, saved_links, text_of }
import ../rules/piece { Piece }
import ../rules/quarry { articulated, fit, fossil }

with test_tabs

fn offered(tab: BrowserTab) -> List<Text> { tab.texts(css("[role=option]")) }

test "the other piece is found by its number, bone or note, unless it's already linked" {
  tab = open_with([
    fossil(:femur, :left, :head),
    Piece { ..fossil(:tibia, :left), note: "HC-17" },
    fossil(:femur, :unknown, :tail),
  ])

  open_sheet(tab, 1)
  tab.click("Fits at the break…")
  tibia = "No. 2, left tibia (HC-17)"
  expect offered(tab) == ["No. 3, femur of unknown side, knee end", tibia]
  tab.type(css("#other-piece"), each("2", "No.2", "Tibia left", "hc-17"))
  expect offered(tab) == [tibia]

  tab.click("Cancel")
  link_to(tab, :fit, 3)
  tab.click("Lay articulated…")
  expect offered(tab) == [tibia]
}

test "in a full crate, a piece's number and Enter link it" {
  set_time_limit(2m)
  sacrum = Piece { ..fossil(:sacrum, :midline), note: "Box 17" }
  tab = open_with([sacrum] + List.filled(198, fossil(:femur, :left)) + [fossil(:ulna, :left)])
  open_sheet(tab, 200)
  tab.click("Lay articulated…")
  expect tab.is_focused(css("#other-piece"))
  tab.type(css("#other-piece"), "17")
  tab.press("enter")
  expect saved_links(tab) == [articulated(200, 17)]

  tab.click("Lay articulated…")
  tab.type(css("#other-piece"), "18")
  expect offered(tab) == ["No. 18, left femur"]
}

fn open_broken_femur() -> BrowserTab {
  knee = Piece { ..fossil(:femur, :left, :tail), note: "HC-17" }
  tab = open_with(
    [fossil(:femur, :left, :head), fossil(:femur, :left, :middle), knee],
    [articulated(1, 2)],
  )

  open_sheet(tab, 2)
  tab.click("Fits at the break…")
  tab
}

test "a number that isn't on offer finds no other piece" {
  tab = open_broken_femur()
  tab.type(css("#other-piece"), each("No. 1", "1", "HC-1", "No. 17"))
  expect offered(tab) == []
  tab.press("enter")
  expect saved_links(tab) == [articulated(1, 2)]
}

test "a piece is found by its own number, or by a whole number in its note" {
  tab = open_broken_femur()
  tab.type(css("#other-piece"), each("3", "No. 3", "17", "hc-17", "knee"))
  expect offered(tab) == ["No. 3, left femur, knee end (HC-17)"]
  tab.press("enter")
  expect saved_links(tab) == [articulated(1, 2), fit(2, 3)]
}

test "a number with zeros before it is a note's, and not a piece's" {
  tab = open_with([
    fossil(:femur, :left),
    Piece { ..fossil(:tibia, :left), note: "HC-003" },
    fossil(:fibula, :left),
  ])

  open_sheet(tab, 1)
  tab.click("Lay articulated…")
  tab.type(css("#other-piece"), "003")
  expect offered(tab) == ["No. 2, left tibia (HC-003)"]
  tab.type(css("#other-piece"), "3")
  expect offered(tab) == ["No. 3, left fibula"]
}

fn open_noted_leg() -> BrowserTab {
  tab = open_with([
    fossil(:femur, :left),
    Piece { ..fossil(:tibia, :left), note: "HC 3" },
    Piece { ..fossil(:fibula, :left), note: "HC 4" },
  ])

  open_sheet(tab, 1)
  tab
}

test "holding Enter opens the list and links nothing, and a note that's typed links its piece" {
  tab = open_noted_leg()
  tab.focus("Lay articulated…")
  tab.key_down("enter")
  for _ in 0..5 { tab.key_repeat("enter") }
  tab.key_up("enter")
  expect saved_links(tab) == []
  expect offered(tab) == ["No. 2, left tibia (HC 3)", "No. 3, left fibula (HC 4)"]

  tab.type(css("#other-piece"), "3")
  expect offered(tab) == ["No. 3, left fibula (HC 4)"]
  tab.type(css("#other-piece"), "hc 3")
  tab.press("enter")
  expect saved_links(tab) == [articulated(1, 2)]
}

test "with nothing typed, the arrow keys choose a piece for Enter" {
  (keys, number) = each(("down", 2), ("down down", 3), ("up", 3))
  tab = open_noted_leg()
  tab.click("Lay articulated…")
  for key in keys.words() { tab.press(key) }
  tab.press("enter")
  expect saved_links(tab) == [articulated(1, number)]
}

test "with nothing typed, a click links a piece" {
  number = each(2, 3)
  tab = open_noted_leg()
  tab.click("Lay articulated…")
  tab.click(css("[role=option]", showing: "No. {number},"))
  expect saved_links(tab) == [articulated(1, number)]
}

test "Enter links nothing while there's nothing to look for and no piece is chosen" {
  (bond, before) = (each(Bond.all), each("", "tibia"))
  tab = open_noted_leg()
  tab.click("{bond.label}…")
  tab.type(css("#other-piece"), before)
  tab.type(css("#other-piece"), each("", " ", "No.", "no. "))
  tab.press("enter")
  expect saved_links(tab) == [] and tab.count(css("#refusal")) == 0 and offered(tab).size == 2
  expect tab.count(css("[role=option][aria-selected=true]")) == 0
}

test "a refusal leaves what was typed, and goes when that's changed" {
  tab = open_with([
    fossil(:femur, :left, :head), fossil(:tibia, :left), fossil(:femur, :left, :tail),
  ])
  open_sheet(tab, 1)
  link_to(tab, :fit, 2)
  expect text_of(tab, "#refusal").starts_with("Not linked.")
    and tab.value(css("#other-piece")) == "2"
  tab.press("backspace")
  expect tab.count(css("#refusal")) == 0
  for key in ["3", "enter"] { tab.press(key) }
  expect saved_links(tab) == [fit(1, 3)]
}
