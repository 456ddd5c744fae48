import json
import test_tabs { BrowserTab, css, open_tab }
import ../helpers {
  answer, choose_file, crate_file, link_to, open_sheet, open_with, saved_links, saved_pieces,
  text_of,
}
import ../rules/piece { Measurement, Piece }
import ../rules/quarry { articulated, crate_of, fit, fossil, numbered }

with test_tabs

// Glues the piece whose sheet is open to another, or tries to.
fn glue_to(tab: BrowserTab, number: Int) { tab.click("Glue into one with No. {number}") }

fn sheet_heading(tab: BrowserTab) -> Text {
  text_of(tab, ".piece-sheet :is(.eyebrow, h2, .note), #facts")
}

const hip = Piece {
  ..numbered(1, :femur, :left, :head),
  maturity: :adult,
  measurement: :taken(200),
  note: "HC-17",
}

const knee = Piece {
  ..numbered(2, :femur, :unknown, :middle_and_tail),
  measurement: :taken(185),
  note: "HC-18",
}

test "two fragments become one whole bone, which outlasts a reload and a download" {
  tab = open_with([hip, knee])
  open_sheet(tab, 2)
  link_to(tab, :fit, 1)
  glue_to(tab, 1)
  expect sheet_heading(tab) == "No. 1 | Left femur | HC-17; HC-18 | Adult. Not measured yet."
  expect tab.is_focused(css("#piece-name")) and tab.count(css("#links")) == 0

  tab.reload()
  expect text_of(tab, ".animal .piece") == "1 left femur"
  file = crate_file(tab)
  answer(tab, ["New crate", "Replace"])
  choose_file(tab, file)
  whole = Piece { ..numbered(1, :femur, :left), maturity: :adult, note: "HC-17; HC-18" }
  expect saved_pieces(tab) == [whole] and saved_links(tab) == []
}

test "a bone that's whole again is measured by its length" {
  tibia = Piece { ..fossil(:tibia, :left), measurement: :taken(600) }
  tab = open_with([hip, knee, tibia], [fit(1, 2)])
  tab.click("2. Measure pairs")
  expect text_of(tab, "#headline") == "It could be one animal"
    and tab.is_visible("Nothing to measure")
  expect text_of(tab, ".summary") == "3 pieces, adult, 7.3–7.7 m long"

  open_sheet(tab, 1)
  glue_to(tab, 2)
  tab.click("Close")
  tab.type("Full length, No. 1", "850")
  tab.click("Compare")
  expect text_of(tab, "#headline") == "At least 2 animals"
}

test "a piece that's measured where a fragment was keeps that one's measurement" {
  (measurement, facts) = each(
    (Measurement.taken(180), "Width of the knee end: 180 mm. Suits an animal of 5.9–8.0 m."),
    (Measurement.impossible, "It can't be measured."),
  )

  shaft = Piece { ..fossil(:tibia, :right, :middle), measurement: :taken(70) }
  end = Piece { ..fossil(:tibia, :right, :head), measurement, note: "B4" }
  tab = open_with([shaft, end], [fit(1, 2)])
  open_sheet(tab, 1)
  glue_to(tab, 2)
  expect sheet_heading(tab)
    == "No. 1 | Right tibia, knee end and shaft | B4 | Maturity unknown. {facts}"
}

test "a glued piece takes over links, and each undo brings back its fragments" {
  pieces = [
    numbered(1, :ulna, :left, :head), numbered(2, :ulna, :left, :middle),
    numbered(3, :ulna, :left, :tail), numbered(4, :humerus, :left),
  ]

  links = [fit(2, 1), fit(2, 3), articulated(4, 3)]
  tab = open_with(pieces, links)
  open_sheet(tab, 3)
  expect text_of(tab, "#links li")
    == "Fits 2 left ulna, shaft Glue into one | Lay articulated with 4 left humerus"

  glue_to(tab, 2)
  expect sheet_heading(tab).starts_with("No. 2 | Left ulna, shaft and wrist end |")
  expect text_of(tab, "#links li")
    == "Fits 1 left ulna, elbow end Glue into one | Lay articulated with 4 left humerus"
  halfway = (saved_pieces(tab), saved_links(tab))

  glue_to(tab, 1)
  expect sheet_heading(tab).starts_with("No. 1 | Left ulna |")
  expect text_of(tab, "#links li") == "Lay articulated with 4 left humerus"

  answer(tab, ["Close", "Undo"])
  expect (saved_pieces(tab), saved_links(tab)) == halfway
  tab.click("Undo")
  expect saved_pieces(tab) == pieces and saved_links(tab) == links and tab.is_disabled("Undo")
}

test "two different stages give unknown, and the warning goes" {
  tab = open_with(
    [
      Piece { ..fossil(:sacrum, :midline, :head_and_middle), maturity: :juvenile },
      Piece { ..fossil(:sacrum, :midline, :tail), maturity: :adult },
    ],
    [fit(1, 2)],
  )

  expect text_of(tab, ".verdict .disagreement").starts_with("The maturities of No. 1 and No. 2")
  open_sheet(tab, 1)
  glue_to(tab, 2)
  expect sheet_heading(tab) == "No. 1 | Sacrum | Maturity unknown. Not measured yet."
  expect tab.count(css(".disagreement")) == 0
}

test "a side that's only borrowed through a fit stays borrowed" {
  tab = open_with(
    [
      fossil(:femur, :unknown, :head), fossil(:femur, :unknown, :middle),
      fossil(:femur, :left, :tail), fossil(:femur, :left, :head),
    ],
    [fit(2, 1), fit(2, 3)],
  )

  expect text_of(tab, "#headline") == "At least 2 animals"
  open_sheet(tab, 1)
  glue_to(tab, 2)
  expect sheet_heading(tab).starts_with("No. 1 | Femur of unknown side, hip end and shaft |")
  expect text_of(tab, "#borrowed-side") == "No. 1 counts as left, since it fits No. 3."
  expect text_of(tab, "#headline") == "At least 2 animals"
}

test "one undo brings back all that gluing dropped, and redo glues again" {
  pieces = [hip, Piece { ..knee, maturity: :subadult }, numbered(3, :tibia, :left)]
  links = [articulated(3, 2), fit(2, 1), articulated(1, 3)]
  tab = open_with(pieces, links)
  open_sheet(tab, 2)
  glue_to(tab, 1)
  tab.click("Close")
  tab.press("ctrl+z")
  expect saved_pieces(tab) == pieces and saved_links(tab) == links
  tab.click("Redo")
  expect saved_pieces(tab).size == 2 and saved_links(tab) == [articulated(3, 1)]
}

test "two ends with no shaft aren't glued, and the page says what to do" {
  pieces = [hip, Piece { ..knee, portion: :tail }, numbered(3, :femur, :left, :middle)]
  tab = open_with(pieces, [fit(1, 2)])
  open_sheet(tab, 2)
  glue_to(tab, 1)
  expect text_of(tab, "#not-glued")
    == "Not glued. Neither No. 1 nor No. 2 has the shaft, so the piece would have a gap. Glue the shaft to one of them first. Or if the two ends meet, correct one to include the shaft."
  expect sheet_heading(tab).starts_with("No. 2 |") and tab.is_disabled("Undo")
  expect saved_pieces(tab) == pieces and saved_links(tab) == [fit(1, 2)]

  link_to(tab, :fit, 3)
  expect tab.count(css("#not-glued")) == 0
  glue_to(tab, 3)
  glue_to(tab, 1)
  expect text_of(tab, ".animal .piece") == "1 left femur"
}

test "a fit that another tab has just removed isn't glued" {
  tab = open_with([hip, knee], [fit(1, 2)])
  open_sheet(tab, 2)
  tab.store(:local, "crate", json.encode(crate_of([hip, knee])), is_heard: false)
  glue_to(tab, 1)
  expect tab.is_visible("Not glued. The two are no longer linked as a fit.")
  expect saved_pieces(tab) == [hip, knee] and tab.is_disabled("Undo")
}

test "another tab's sheet follows the glued piece, or closes if its number has gone" {
  (number, heading) = each((1, "Left femur"), (2, ""))
  tab = open_with([hip, knee], [fit(1, 2)])
  other = open_tab("/")
  open_sheet(other, number)
  open_sheet(tab, 1)
  glue_to(tab, 2)
  expect text_of(other, "#piece-name") == heading
}

test "a practice crate with a glued bone isn't replaced without asking" {
  tab = open_tab("/")
  open_sheet(tab, 3)
  link_to(tab, :fit, 4)
  glue_to(tab, 4)
  answer(tab, ["Close", "New crate"])
  expect tab.is_visible("Replace this crate?")
}

test "two of the longest notes are kept in full, and can still be corrected" {
  (one, other) = ("a".repeat(120), "é".repeat(120))
  tab = open_with([Piece { ..hip, note: one }, Piece { ..knee, note: other }], [fit(1, 2)])
  open_sheet(tab, 1)
  glue_to(tab, 2)
  expect saved_pieces(tab)[0].note == "{one}; {other}"
  expect not tab.overflows_horizontally(css("dialog.piece-sheet"))

  tab.click("Correct or measure")
  tab.press_in("Field number or note", "end")
  tab.press("backspace")
  tab.press("x")
  tab.click("Save")
  expect saved_pieces(tab)[0].note == "{one}; {"é".repeat(119)}x"
}

test "a refusal to glue shows once, under its own fit, until the crate changes" {
  tab = open_with(
    [fossil(:femur, :left, :head), fossil(:femur, :left, :tail), fossil(:femur, :left, :middle)],
    [fit(1, 2), fit(1, 3)],
  )

  open_sheet(tab, 1)
  glue_to(tab, 2)
  [above, refusal, below] = tab.texts(css("#links li")) else panic("there are three rows")
  expect above == "Fits 2 left femur, knee end Glue into one"
  expect refusal.starts_with("Not glued.") and tab.count(css("#not-glued")) == 1
  expect below == "Fits 3 left femur, shaft Glue into one"

  tab.click("Remove the link to No. 3")
  expect tab.texts(css("#links li")) == [above]
}
