// Follows the chosen preservation through every part of the page. Each crate here gets a different
// answer under Ordinary, so a part that ignored the choice would be noticed.
import test_tabs { BrowserTab }
import ./helpers { answer, listed_under, open_sheet, open_with, text_of, written_report }
import ./rules/anatomy { Bone, Portion }
import ./rules/piece { Piece }
import ./rules/proportions { Millimeters }
import ./rules/quarry { fossil }

with test_tabs

fn left(bone: Bone, portion: Portion, millimeters: Millimeters) -> Piece {
  Piece { ..fossil(bone, :left, portion), measurement: :taken(millimeters) }
}

fn open_as(preservation: Str, pieces: [Piece]) -> BrowserTab {
  tab = open_with(pieces)
  answer(tab, ["Sizes", preservation])
  tab
}

// By the table, the hip end is from an animal of 8.5 m, and the knee end from one of 6.89 m.
fn open_pristine_ends() -> BrowserTab {
  open_as("Pristine", [left(:femur, :head, 200), left(:femur, :tail, 150)])
}

// This knee end is from an animal of 5.51 m.
fn open_crushed_ends() -> BrowserTab {
  open_as("Crushed", [left(:femur, :head, 200), left(:femur, :tail, 120)])
}

const pristine_reason = "No. 1 suits an animal of 7.8–9.2 m, and No. 2 one of 6.3–7.5 m."

test "each preservation has its own allowance for a length and for a width" {
  (preservation, length, width, ranges) = each(
    ("Pristine", 4, 8, "8.1–8.9 m | 7.8–9.2 m"),
    ("Ordinary", 8, 14, "7.8–9.2 m | 7.3–9.7 m"),
    ("Crushed", 15, 25, "7.2–9.8 m | 6.3–10.7 m"),
  )

  // Both are just the table's size, for an animal of 8.5 m.
  tab = open_as(preservation, [left(:femur, :whole, 850), left(:tibia, :head, 220)])
  tab.reload()
  tab.click("Sizes")
  expect text_of(tab, ".segmented [aria-pressed=true]") == preservation
  expect text_of(tab, "#allowance")
    == "Allows ±{length}% from a length, and ±{width}% from a width."
  expect text_of(tab, ".range") == ranges
}

test "a pair that clashes only when pristine has its reason in the evidence and the report" {
  tab = open_pristine_ends()
  tab.click("Evidence")
  expect text_of(tab, "#headline") == "At least 2 animals"
  expect text_of(tab, "#pairs .badge") == "Size" and text_of(tab, "#pairs small") == pristine_reason

  report = written_report(tab)
  expect report.contains("No. 1 and No. 2: {pristine_reason}")
  expect report.contains("Allows ±4% from a length, and ±8% from a width.")

  tab.click("Undo")
  expect text_of(tab, "#headline") == "It could be one animal" and text_of(tab, "#pairs li") == ""
}

test "ends that are too different for pristine bone clash on a piece's sheet, and don't join" {
  tab = open_pristine_ends()
  tab.click("Skeletons")
  expect text_of(tab, ".summary")
    == "1 piece, maturity unknown, 7.8–9.2 m long | 1 piece, maturity unknown, 6.3–7.5 m long"
  open_sheet(tab, 1)
  expect text_of(tab, "#facts")
    == "Maturity unknown. Width of the hip end: 200 mm. Suits an animal of 7.8–9.2 m."
  expect text_of(tab, "#joins li") == "" and tab.is_visible("It clashes with 1 piece")
  expect text_of(tab, "#rivals small") == pristine_reason
  expect text_of(tab, "#homes")
    == "It's drawn in Animal A. There's room for it in no other animal in this grouping."
}

test "ends that are close enough for crushed bone join on a piece's sheet, and don't clash" {
  tab = open_crushed_ends()
  tab.click("Skeletons")
  expect text_of(tab, ".summary") == "2 pieces, maturity unknown, 6.3–6.9 m long"
  open_sheet(tab, 1)
  expect text_of(tab, "#joins li") == "2 left femur, knee end"
  expect tab.is_visible("It clashes with nothing")
}

test "the calipers and the comparison use the chosen preservation" {
  (preservation, millimeters, hip, knee, outcome) = each(
    (
      "Pristine",
      150,
      "7.8–9.2 m",
      "6.3–7.5 m",
      "They don't match. {pristine_reason} The minimum rises to 2.",
    ),
    (
      "Crushed",
      120,
      "6.3–10.7 m",
      "4.1–6.9 m",
      "No. 1 and No. 2 agree. Both suit an animal of 6.3–6.9 m.",
    ),
  )

  tab = open_as(preservation, [left(:femur, :head, 200), fossil(:femur, :left, :tail)])
  tab.click("Measure 1 doubtful piece")
  tab.type("Width of the knee end, No. 2", "{millimeters}")
  expect text_of(tab, ".known") == "Width of the hip end: 200 mm. Suits an animal of {hip}."
  expect text_of(tab, ".implied") == "Suits an animal of {knee}."
  tab.click("Compare")
  expect text_of(tab, "#outcome") == outcome
}

test "the pair that's asked about next follows the skeletons of the chosen preservation" {
  // The femur and the left tibia are from animals of 8.5 and 7.56 m.
  tab = open_with([left(:femur, :whole, 850), left(:tibia, :whole, 640), fossil(:tibia, :right)])
  tab.click("Measure 1 doubtful piece")
  expect text_of(tab, ".specimen .piece") == "2 left tibia | 3 right tibia"

  answer(tab, ["Sizes", "Pristine", "Skeletons"])
  expect listed_under(tab, 0) == ["1 left femur", "3 right tibia"]
  expect text_of(tab, ".specimen .piece") == "1 left femur | 3 right tibia"
}
