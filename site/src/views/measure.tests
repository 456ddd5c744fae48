import test_tabs { BrowserTab, css, open_tab }
import ../helpers { hip_width, knee_width, listed_under, open_two_ends, open_with, text_of }
import ../rules/anatomy { Bone, Portion }
import ../rules/piece { Piece }
import ../rules/quarry { articulated, fossil }

with test_tabs

test "ends that agree stay one animal" {
  tab = open_two_ends()
  expect text_of(tab, "#question") == "Parts of one bone?" and tab.is_disabled("Compare")
  tab.type(hip_width, "200")
  tab.type(knee_width, "170")
  expect text_of(tab, ".implied") == "Suits an animal of 7.3–9.7 m. | Suits an animal of 6.7–9.0 m."
  tab.click("Compare")
  expect text_of(tab, "#outcome") == "No. 1 and No. 2 agree. Both suit an animal of 7.3–9.0 m."
  expect text_of(tab, "#question") == "Nothing to measure" and tab.count(css("#waiting")) == 0
  expect text_of(tab, "#headline") == "It could be one animal"
}

test "the question says how the two might be related" {
  (bone, question) = each((Bone.femur, "A left and a right?"), (:tibia, "From one skeleton?"))
  tab = open_with([fossil(:femur, :left, :head), fossil(bone, :right, :tail)])
  tab.click("Measure 2 doubtful pieces")
  expect text_of(tab, "#question") == question
}

test "a shaft is measured across its middle, and a whole bone along its length" {
  tab = open_with([fossil(:femur, :left, :middle), fossil(:tibia, :left)])
  tab.click("Measure 2 doubtful pieces")
  expect (tab.attribute(css(".specimen:nth-of-type(2) .marks"), "d") else "").contains(
    "M50,-26 V26"
  )
  expect (tab.attribute(css(".specimen:nth-of-type(3) .marks"), "d") else "").contains("M0,31 H100")
  tab.type("Width of the shaft, No. 1", "100")
  tab.type("Full length, No. 2", "720")
  expect text_of(tab, ".implied") == "Suits an animal of 7.3–9.7 m. | Suits an animal of 7.8–9.2 m."
}

test "the calipers are drawn across the end that survives" {
  tab = open_two_ends()
  marks = (
    tab.attribute(css(".specimen:nth-of-type(2) .marks"), "d"),
    tab.attribute(css(".specimen:nth-of-type(3) .marks"), "d"),
  )
  expect (marks.0 else "").contains("M9,-26 V26") and (marks.1 else "").contains("M93,-26 V26")
}

test "ends that are too different to be one bone make two animals" {
  tab = open_two_ends()
  tab.type(hip_width, "200")
  tab.type(knee_width, "100")
  tab.press_in(knee_width, "enter")
  expect text_of(tab, "#outcome")
    == "They don't match. No. 1 suits an animal of 7.3–9.7 m, and No. 2 one of 3.9–5.3 m. The minimum rises to 2."
}

test "a half-filled form keeps its one measurement, and asks for the other" {
  tab = open_two_ends()
  tab.type(hip_width, "200")
  tab.click("Compare")
  expect text_of(tab, "#outcome")
    == "No. 1 and No. 2 can't be compared without both sizes, so they may still go together."
  expect text_of(tab, ".known") == "Width of the hip end: 200 mm. Suits an animal of 7.3–9.7 m."
  expect tab.is_disabled("Compare") and tab.is_visible("Measure 1 doubtful piece")
  tab.click("No. 2 can't be measured")
  tab.click("Compare")
  expect text_of(tab, "#question") == "Nothing to measure" and tab.count(css(".animal")) == 1
}

test "a bad number is refused, and an unlikely one is questioned" {
  tab = open_two_ends()
  tab.type(hip_width, "200")
  tab.type(knee_width, "17 cm")
  expect tab.is_visible("Enter whole millimeters, from 1 to 3000.") and tab.is_disabled("Compare")
  tab.type(knee_width, "17")
  expect tab.is_visible("That's unlikely. Is it in millimeters?") and not tab.is_disabled("Compare")
  tab.type(knee_width, "1700")
  expect tab.is_visible("That's unlikely. Is it in millimeters?")
}

test "the practice crate's calipers find a third animal" {
  tab = open_tab("/")
  tab.click("Measure 5 doubtful pieces")
  for _ in 0..5 {
    expect tab.is_disabled("Compare")
    tab.click(css("button", text: "Read the calipers"))
    tab.click("Compare")
  }

  expect text_of(tab, "#question") == "Nothing to measure"
  expect text_of(tab, "#headline") == "At least 3 animals"
  expect listed_under(tab, 2) == ["15 right tibia", "16 right ulna", "17 right metatarsal III"]
}

test "a whole bone's length is asked for only if its tips are there" {
  femur = Piece { ..fossil(:femur, :right), measurement: :taken(850) }
  tab = open_with([femur, fossil(:femur, :left)])
  tab.click("Measure 1 doubtful piece")
  asked = text_of(tab, ".calipers")

  // With 15% gone from each tip, the other femur still has more than half of every third.
  tab.type("Full length, No. 2", "595")
  tab.click("Compare")
  expect text_of(tab, "#headline") == "At least 2 animals"
  expect asked.contains("If a tip is missing, it can't be measured.")
}

test "wherever a reading is asked for, the page says what has to be intact" {
  portion = each(Portion.all)
  warning = if portion == :whole { "If a tip is missing" } else { "If an edge is missing" }
  tab = open_with([fossil(:femur, :left, portion), fossil(:femur, :right, portion)])
  tab.click("Measure 2 doubtful pieces")
  expect tab.count(css(".calipers"), showing: warning) == 2
  tab.click(css(".specimen:nth-of-type(2) .piece"))
  tab.click("Correct or measure")
  expect tab.has_text(css("dialog .calipers"), warning)
}

test "a reading is judged with the rest of its piece's set" {
  (millimeters, outcome) = each(
    (720, "No. 1 and No. 3 agree. Both suit an animal of 7.8–9.2 m."),
    (
      300,
      "No. 1 and No. 3 can't be compared. The sizes of No. 2 and No. 3 disagree, though links put them in one animal. Check them again. Meanwhile all the sizes in their set are left out.",
    ),
  )

  tab = open_with(
    [
      Piece { ..fossil(:femur, :left), measurement: :taken(850) },
      Piece { ..fossil(:ulna, :left), measurement: :taken(270) },
      fossil(:tibia, :left),
    ],
    [articulated(2, 3)],
  )

  tab.click("Measure 1 doubtful piece")
  tab.type("Full length, No. 3", "{millimeters}")
  tab.click("Compare")
  expect text_of(tab, "#outcome") == outcome and tab.is_visible("Nothing to measure")
}

test "a pair whose own sizes agree doesn't match if one clashes with the other's set" {
  tab = open_with(
    [
      Piece { ..fossil(:femur, :left), measurement: :taken(850) },
      Piece { ..fossil(:ulna, :left), measurement: :taken(300) },
      fossil(:tibia, :left),
    ],
    [articulated(1, 2)],
  )

  tab.click("Measure 1 doubtful piece")
  tab.type("Full length, No. 3", "640")
  tab.click("Compare")
  expect text_of(tab, "#outcome")
    == "They don't match. No. 1 clashes with No. 3 through No. 2. No. 2 suits an animal of 8.6–10.2 m, and No. 3 one of 6.9–8.2 m. No. 1 lay articulated with No. 2. The minimum rises to 2."
}
