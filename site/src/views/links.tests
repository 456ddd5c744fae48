import test_tabs { BrowserTab, css, open_tab }
import ../helpers {
  answer, choose_file, correct, crate_file, link_to, make_link, open_sheet, open_with, place_of,
  saved_links, saved_pieces, text_of, try_link, written_report,
}
import ../rules/piece { Piece }
import ../rules/quarry { articulated, fit, fossil, numbered }

with test_tabs

const broken_leg = [
  fossil(:femur, :left, :head),
  Piece { ..fossil(:tibia, :left), note: "HC-17" },
  fossil(:femur, :unknown, :tail),
]

fn offered(tab: BrowserTab) -> List<Text> { tab.texts(css("[role=option]")) }

test "a link shows on both sheets, and either can remove it" {
  tab = open_with(broken_leg)
  open_sheet(tab, 1)
  link_to(tab, :fit, 3)
  link_to(tab, :articulated, 2)
  expect saved_links(tab) == [fit(1, 3), articulated(1, 2)]
  expect text_of(tab, "#links li")
    == "Fits 3 femur of unknown side, knee end Glue into one | Lay articulated with 2 left tibia"
  expect text_of(tab, "#joins li") == ""

  tab.click("Remove the link to No. 2")
  tab.click(css("#links .piece"))
  expect text_of(tab, "#links li") == "Fits 1 left femur, hip end Glue into one"
  expect text_of(tab, "#borrowed-side") == "No. 3 counts as left, since it fits No. 1."
  tab.click("Remove the link to No. 1")
  expect saved_links(tab) == [] and text_of(tab, "#borrowed-side") == ""
}

test "making a link and removing it are each a step to undo, and a refusal isn't" {
  tab = open_with(broken_leg)
  open_sheet(tab, 1)
  link_to(tab, :fit, 3)
  tab.click("Remove the link to No. 3")
  link_to(tab, :fit, 2)
  expect text_of(tab, "#refusal")
    == "Not linked. Fits would make one bone of No. 1 and No. 2, but they're from the femur and the tibia."
  answer(tab, ["Close", "Undo"])
  expect saved_links(tab) == [fit(1, 3)]
  tab.click("Undo")
  expect saved_links(tab) == [] and tab.is_disabled("Undo")
}

test "no link or correction can put two left femurs in one set" {
  tab = open_with([fossil(:femur, :left), fossil(:femur, :left), fossil(:sacrum, :midline)])

  why = "Links would put No. 1 and No. 2 in one animal, which would then have the same part of one femur twice."
  make_link(tab, 1, :articulated, 3)
  expect try_link(tab, 2, :articulated, 3) == "Not linked. {why}"
  expect correct(tab, 2, "Side", "Right") == ""
  make_link(tab, 2, :articulated, 3)
  expect correct(tab, 2, "Side", "Left").starts_with("Not saved. {why}")
  expect saved_pieces(tab)[1].side == :right
  expect saved_links(tab) == [articulated(1, 3), articulated(2, 3)]
}

test "a set can have two tibias of unknown side, but not three" {
  tab = open_with(List.filled(3, fossil(:tibia, :unknown)))
  make_link(tab, 1, :articulated, 2)
  expect place_of(tab, 1) == (0, "left") and place_of(tab, 2) == (0, "right")
  expect try_link(tab, 2, :articulated, 3).contains("put No. 1, No. 2 and No. 3 in one animal")
  expect saved_links(tab) == [articulated(1, 2)]
}

test "fits can't lead from a left to a right" {
  tab = open_with([
    fossil(:ulna, :left, :head),
    fossil(:ulna, :unknown, :middle),
    fossil(:ulna, :right, :tail),
  ])

  make_link(tab, 1, :fit, 2)
  expect try_link(tab, 2, :fit, 3)
    == "Not linked. Fits would make one bone of No. 1 and No. 3, but No. 1 is left and No. 3 is right."
  expect saved_links(tab) == [fit(1, 2)]
}

test "a link takes away a piece's room, and is kept, removed and brought back with it" {
  tab = open_with([
    Piece { ..fossil(:femur, :left), measurement: :taken(850) },
    Piece { ..fossil(:femur, :left), measurement: :taken(500) },
    fossil(:tibia, :left),
  ])

  expect written_report(tab).contains("No. 3, left tibia. There's room for it in Animal B.")
  make_link(tab, 2, :articulated, 3)
  expect text_of(tab, "#which-grouping") == "A possible grouping"
  expect written_report(tab).contains("No. 3, left tibia. Lay articulated with No. 2.\n")
  open_sheet(tab, 3)
  expect text_of(tab, "#homes")
    == "It's drawn in Animal B. There's room for its whole set in no other animal in this grouping."
  expect text_of(tab, "#rivals small").starts_with("No. 3 clashes with No. 1 through No. 2.")

  tab.reload()
  expect text_of(tab, ".animal-1 .set li") == "2 left femur | 3 left tibia"
  file = crate_file(tab)
  answer(tab, ["New crate", "Replace"])
  choose_file(tab, file)
  expect text_of(tab, ".animal-1 .set li") == "2 left femur | 3 left tibia"

  open_sheet(tab, 3)
  answer(tab, ["Remove", "Humerus", "Left", "Whole", "Can't tell"])
  expect saved_pieces(tab)[2] == numbered(3, :humerus, :left) and saved_links(tab) == []
  answer(tab, ["Undo", "Undo"])
  expect text_of(tab, ".animal-1 .set li") == "2 left femur | 3 left tibia"
}

test "the other piece is found by its number, bone or note, unless it's already linked" {
  tab = open_with(broken_leg)
  open_sheet(tab, 1)
  tab.click("Fits at the break…")
  tibia = "No. 2, left tibia (HC-17)"
  expect offered(tab) == ["No. 3, femur of unknown side, knee end", tibia]
  tab.type(css("#other-piece"), each("2", "No.2", "Tibia left", "hc-17"))
  expect offered(tab) == [tibia]

  tab.click("Cancel")
  link_to(tab, :fit, 3)
  tab.click("Lay articulated…")
  expect offered(tab) == [tibia]
}

test "in a full crate, a piece's number and Enter link it" {
  set_time_limit(2m)
  sacrum = Piece { ..fossil(:sacrum, :midline), note: "Box 17" }
  tab = open_with([sacrum] + List.filled(198, fossil(:femur, :left)) + [fossil(:ulna, :left)])
  open_sheet(tab, 200)
  tab.click("Lay articulated…")
  expect tab.is_focused(css("#other-piece"))
  tab.type(css("#other-piece"), "17")
  tab.press("enter")
  expect saved_links(tab) == [articulated(200, 17)]

  tab.click("Lay articulated…")
  tab.type(css("#other-piece"), "18")
  expect offered(tab) == ["No. 18, left femur"]
}

test "a borrowed side is explained by fits alone, though articulation is a shorter way" {
  tab = open_with(
    [
      fossil(:femur, :unknown, :head), fossil(:femur, :unknown, :middle),
      fossil(:femur, :left, :tail),
    ],
    [fit(1, 2), fit(2, 3), articulated(1, 3)],
  )

  why = "No. 1 counts as left, since it fits No. 2, which fits No. 3."
  expect written_report(tab).contains(
    "\n  No. 1, femur of unknown side, hip end. Fits No. 2. Lay articulated with No. 3. {why}\n"
  )
  open_sheet(tab, 1)
  expect text_of(tab, "#borrowed-side") == why
}

test "a link on a practice crate isn't replaced without asking" {
  tab = open_tab("/")
  open_sheet(tab, 1)
  link_to(tab, :articulated, 2)
  answer(tab, ["Close", "New crate"])
  expect tab.is_visible("Replace this crate?")
}

test "two tabs can link and remove pieces while each has a sheet open" {
  tab = open_with(broken_leg)
  other = open_tab("/")
  open_sheet(tab, 1)
  tab.click("Fits at the break…")
  open_sheet(other, 3)
  link_to(other, :fit, 1)
  expect offered(tab) == ["No. 2, left tibia (HC-17)"]

  tab.click("Cancel")
  link_to(tab, :articulated, 2)
  other.click("Remove")
  expect text_of(tab, "#links li") == "Lay articulated with 2 left tibia"
  expect saved_links(other) == [articulated(1, 2)]
}

fn open_broken_femur() -> BrowserTab {
  knee = Piece { ..fossil(:femur, :left, :tail), note: "HC-17" }
  tab = open_with(
    [fossil(:femur, :left, :head), fossil(:femur, :left, :middle), knee],
    [articulated(1, 2)],
  )

  open_sheet(tab, 2)
  tab.click("Fits at the break…")
  tab
}

test "a number that isn't on offer finds no other piece" {
  tab = open_broken_femur()
  tab.type(css("#other-piece"), each("No. 1", "1", "HC-1", "No. 17"))
  expect offered(tab) == []
  tab.press("enter")
  expect saved_links(tab) == [articulated(1, 2)]
}

test "a piece is found by its own number, or by a whole number in its note" {
  tab = open_broken_femur()
  tab.type(css("#other-piece"), each("3", "No. 3", "17", "hc-17", "knee"))
  expect offered(tab) == ["No. 3, left femur, knee end (HC-17)"]
  tab.press("enter")
  expect saved_links(tab) == [articulated(1, 2), fit(2, 3)]
}

fn open_noted_leg() -> BrowserTab {
  tab = open_with([
    fossil(:femur, :left),
    Piece { ..fossil(:tibia, :left), note: "HC 3" },
    Piece { ..fossil(:fibula, :left), note: "HC 4" },
  ])

  open_sheet(tab, 1)
  tab
}

test "holding Enter opens the list and links nothing, and a note that's typed links its piece" {
  tab = open_noted_leg()
  tab.focus("Lay articulated…")
  tab.key_down("enter")
  for _ in 0..5 { tab.key_repeat("enter") }
  tab.key_up("enter")
  expect saved_links(tab) == []
  expect offered(tab) == ["No. 2, left tibia (HC 3)", "No. 3, left fibula (HC 4)"]

  tab.type(css("#other-piece"), "3")
  expect offered(tab) == ["No. 3, left fibula (HC 4)"]
  tab.type(css("#other-piece"), "hc 3")
  tab.press("enter")
  expect saved_links(tab) == [articulated(1, 2)]
}

test "with nothing typed, the arrow keys choose a piece for Enter" {
  (keys, number) = each(("down", 2), ("down down", 3), ("up", 3))
  tab = open_noted_leg()
  tab.click("Lay articulated…")
  for key in keys.words() { tab.press(key) }
  tab.press("enter")
  expect saved_links(tab) == [articulated(1, number)]
}

test "with nothing typed, a click links a piece" {
  number = each(2, 3)
  tab = open_noted_leg()
  tab.click("Lay articulated…")
  tab.click(css("[role=option]", showing: "No. {number},"))
  expect saved_links(tab) == [articulated(1, number)]
}

test "Enter links nothing while there's nothing to look for and no piece is chosen" {
  (bond, before) = (each(Bond.all), each("", "tibia"))
  tab = open_noted_leg()
  tab.click("{bond.label}…")
  tab.type(css("#other-piece"), before)
  tab.type(css("#other-piece"), each("", " ", "No.", "no. "))
  tab.press("enter")
  expect saved_links(tab) == [] and tab.count(css("#refusal")) == 0 and offered(tab).size == 2
  expect tab.count(css("[role=option][aria-selected=true]")) == 0
}

test "a refusal leaves what was typed, and goes when that's changed" {
  tab = open_with([
    fossil(:femur, :left, :head), fossil(:tibia, :left), fossil(:femur, :left, :tail),
  ])
  open_sheet(tab, 1)
  link_to(tab, :fit, 2)
  expect text_of(tab, "#refusal").starts_with("Not linked.")
    and tab.value(css("#other-piece")) == "2"
  tab.press("backspace")
  expect tab.count(css("#refusal")) == 0
  for key in ["3", "enter"] { tab.press(key) }
  expect saved_links(tab) == [fit(1, 3)]
}

test "a number with zeros before it is a note's, and not a piece's" {
  tab = open_with([
    fossil(:femur, :left),
    Piece { ..fossil(:tibia, :left), note: "HC-003" },
    fossil(:fibula, :left),
  ])

  open_sheet(tab, 1)
  tab.click("Lay articulated…")
  tab.type(css("#other-piece"), "003")
  expect offered(tab) == ["No. 2, left tibia (HC-003)"]
  tab.type(css("#other-piece"), "3")
  expect offered(tab) == ["No. 3, left fibula"]
}
