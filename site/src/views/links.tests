import test_tabs { css, open_tab }
import ../helpers {
  answer, choose_file, correct, crate_file, link_to, make_link, open_sheet, open_with, place_of,
  saved_links, saved_pieces, text_of, try_link, written_report,
}
import ../rules/piece { Piece }
import ../rules/quarry { articulated, fit, fossil, numbered }

with test_tabs

const broken_leg = [
  fossil(:femur, :left, :head),
  Piece { ..fossil(:tibia, :left), note: "HC-17" },
  fossil(:femur, :unknown, :tail),
]

test "a link shows on both sheets, and either can remove it" {
  tab = open_with(broken_leg)
  open_sheet(tab, 1)
  link_to(tab, :fit, 3)
  link_to(tab, :articulated, 2)
  expect saved_links(tab) == [fit(1, 3), articulated(1, 2)]
  expect text_of(tab, "#links li")
    == "Fits 3 femur of unknown side, knee end Glue into one | Lay articulated with 2 left tibia"
  expect text_of(tab, "#joins li") == ""

  tab.click("Remove the link to No. 2")
  tab.click(css("#links .piece"))
  expect text_of(tab, "#links li") == "Fits 1 left femur, hip end Glue into one"
  expect text_of(tab, "#borrowed-side") == "No. 3 counts as left, since it fits No. 1."
  tab.click("Remove the link to No. 1")
  expect saved_links(tab) == [] and text_of(tab, "#borrowed-side") == ""
}

test "making a link and removing it are each a step to undo, and a refusal isn't" {
  tab = open_with(broken_leg)
  open_sheet(tab, 1)
  link_to(tab, :fit, 3)
  tab.click("Remove the link to No. 3")
  link_to(tab, :fit, 2)
  expect text_of(tab, "#refusal")
    == "Not linked. Fits would make one bone of No. 1 and No. 2, but they're from the femur and the tibia."
  answer(tab, ["Close", "Undo"])
  expect saved_links(tab) == [fit(1, 3)]
  tab.click("Undo")
  expect saved_links(tab) == [] and tab.is_disabled("Undo")
}

test "no link or correction can put two left femurs in one set" {
  tab = open_with([fossil(:femur, :left), fossil(:femur, :left), fossil(:sacrum, :midline)])

  why = "Links would put No. 1 and No. 2 in one animal, which would then have the same part of one femur twice."
  make_link(tab, 1, :articulated, 3)
  expect try_link(tab, 2, :articulated, 3) == "Not linked. {why}"
  expect correct(tab, 2, "Side", "Right") == ""
  make_link(tab, 2, :articulated, 3)
  expect correct(tab, 2, "Side", "Left").starts_with("Not saved. {why}")
  expect saved_pieces(tab)[1].side == :right
  expect saved_links(tab) == [articulated(1, 3), articulated(2, 3)]
}

test "a set can have two tibias of unknown side, but not three" {
  tab = open_with(List.filled(3, fossil(:tibia, :unknown)))
  make_link(tab, 1, :articulated, 2)
  expect place_of(tab, 1) == (0, "left") and place_of(tab, 2) == (0, "right")
  expect try_link(tab, 2, :articulated, 3).contains("put No. 1, No. 2 and No. 3 in one animal")
  expect saved_links(tab) == [articulated(1, 2)]
}

test "fits can't lead from a left to a right" {
  tab = open_with([
    fossil(:ulna, :left, :head),
    fossil(:ulna, :unknown, :middle),
    fossil(:ulna, :right, :tail),
  ])

  make_link(tab, 1, :fit, 2)
  expect try_link(tab, 2, :fit, 3)
    == "Not linked. Fits would make one bone of No. 1 and No. 3, but No. 1 is left and No. 3 is right."
  expect saved_links(tab) == [fit(1, 2)]
}

test "a link takes away a piece's room, and is kept, removed and brought back with it" {
  tab = open_with([
    Piece { ..fossil(:femur, :left), measurement: :taken(850) },
    Piece { ..fossil(:femur, :left), measurement: :taken(500) },
    fossil(:tibia, :left),
  ])

  expect written_report(tab).contains("No. 3, left tibia. There's room for it in Animal B.")
  make_link(tab, 2, :articulated, 3)
  expect text_of(tab, "#which-grouping") == "A possible grouping"
  expect written_report(tab).contains("No. 3, left tibia. Lay articulated with No. 2.\n")
  open_sheet(tab, 3)
  expect text_of(tab, "#homes")
    == "It's drawn in Animal B. There's room for its whole set in no other animal in this grouping."
  expect text_of(tab, "#rivals small").starts_with("No. 3 clashes with No. 1 through No. 2.")

  tab.reload()
  expect text_of(tab, ".animal-1 .set li") == "2 left femur | 3 left tibia"
  file = crate_file(tab)
  answer(tab, ["New crate", "Replace"])
  choose_file(tab, file)
  expect text_of(tab, ".animal-1 .set li") == "2 left femur | 3 left tibia"

  open_sheet(tab, 3)
  answer(tab, ["Remove", "Humerus", "Left", "Whole", "Can't tell"])
  expect saved_pieces(tab)[2] == numbered(3, :humerus, :left) and saved_links(tab) == []
  answer(tab, ["Undo", "Undo"])
  expect text_of(tab, ".animal-1 .set li") == "2 left femur | 3 left tibia"
}

test "a borrowed side is explained by fits alone, though articulation is a shorter way" {
  tab = open_with(
    [
      fossil(:femur, :unknown, :head), fossil(:femur, :unknown, :middle),
      fossil(:femur, :left, :tail),
    ],
    [fit(1, 2), fit(2, 3), articulated(1, 3)],
  )

  why = "No. 1 counts as left, since it fits No. 2, which fits No. 3."
  expect written_report(tab).contains(
    "\n  No. 1, femur of unknown side, hip end. Fits No. 2. Lay articulated with No. 3. {why}\n"
  )
  open_sheet(tab, 1)
  expect text_of(tab, "#borrowed-side") == why
}

test "a link on a practice crate isn't replaced without asking" {
  tab = open_tab("/")
  open_sheet(tab, 1)
  link_to(tab, :articulated, 2)
  answer(tab, ["Close", "New crate"])
  expect tab.is_visible("Replace this crate?")
}

test "two tabs can link and remove pieces while each has a sheet open" {
  tab = open_with(broken_leg)
  other = open_tab("/")
  open_sheet(tab, 1)
  tab.click("Fits at the break…")
  open_sheet(other, 3)
  link_to(other, :fit, 1)
  expect tab.texts(css("[role=option]")) == ["No. 2, left tibia (HC-17)"]

  tab.click("Cancel")
  link_to(tab, :articulated, 2)
  other.click("Remove")
  expect text_of(tab, "#links li") == "Lay articulated with 2 left tibia"
  expect saved_links(other) == [articulated(1, 2)]
}
