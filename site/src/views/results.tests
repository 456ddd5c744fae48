import test_tabs { css }
import ../helpers { answer, open_sheet, open_with, text_of, written_report }
import ../rules/piece { Piece }
import ../rules/quarry { articulated, fossil }

with test_tabs

test "the minimum comes with that many bones, and a reason for every pair" {
  tab = open_with([
    Piece { ..fossil(:femur, :left), maturity: :adult, measurement: :taken(850) },
    fossil(:ulna, :left),
    Piece { ..fossil(:femur, :left, :middle_and_tail), maturity: :juvenile },
    Piece { ..fossil(:tibia, :right), maturity: :adult, measurement: :taken(540) },
  ])

  expect tab.texts(css("#headline")) == ["At least 3 animals"]
  expect tab.texts(css("#witnesses li"))
    == ["1 left femur", "3 left femur, shaft and knee end", "4 right tibia"]
  expect tab.count(css("#shortfall")) == 0
  tab.click("Evidence")
  expect tab.attribute(css(".witnesses li:nth-child(2) .found"), "clip-path")
    == "url(#portion-middle_and_tail)"
  expect tab.texts(css("#pairs .badge")) == ["Duplicate", "Size", "Maturity"]
  expect tab.texts(css("#pairs small")) == [
    "Both have the shaft and knee end of the left femur.",
    "No. 1 suits an animal of 7.8–9.2 m, and No. 4 one of 5.8–6.9 m.",
    "No. 3 is juvenile, and No. 4 is adult.",
  ]
}

test "two ends of one bone are one animal" {
  tab = open_with([fossil(:femur, :left, :head), fossil(:femur, :left, :middle_and_tail)])
  expect tab.texts(css("#headline")) == ["It could be one animal"]
  expect tab.count(css("#witnesses li")) == 1 and tab.count(css(".animal")) == 1
  tab.click("Evidence")
  expect tab.is_visible("No two pieces clash")
}

test "pieces that only fit in pairs aren't called one animal" {
  tab = open_with(List.filled(3, fossil(:tibia, :unknown)))
  expect tab.texts(css("#headline")) == ["It won't go together as one"]
  expect tab.has_text(css("#shortfall"), "takes 2 skeletons") and tab.count(css(".animal")) == 2
}

test "each verdict comes with its own advice" {
  (shins, advice) = each(
    (0, "Describe the first bone, and a skeleton will begin to fill in."),
    (
      2,
      "The minimum is 1, and every piece fits one skeleton. That allows cataloging them together, but doesn't prove that they belong.",
    ),
    (
      3,
      "The minimum is 1, since no two pieces clash. Even so, don't catalog the crate as one animal.",
    ),
  )

  tab = open_with(List.filled(Size(shins), fossil(:tibia, :unknown)))
  expect text_of(tab, "#recommendation") == advice
  expect text_of(tab, ".proof small") == if shins == 0 { "" } else { "Any one bone proves one:" }
}

test "the stated minimum is the number of its bones, even when more skeletons are drawn" {
  sacra = [fossil(:sacrum, :midline, :head), fossil(:sacrum, :midline)]
  tab = open_with(sacra + List.filled(5, fossil(:tibia, :unknown)))
  shortfall = "The best grouping found takes 3 skeletons. Pieces can fit two at a time and still not all fit together. Telling the unknown sides apart may close the gap."
  expect text_of(tab, "#headline") == "At least 2 animals" and tab.count(css(".animal")) == 3
  expect text_of(tab, "#recommendation") == "Don't catalog this crate as one animal."
  expect text_of(tab, "#shortfall") == shortfall
  expect text_of(tab, ".proof small") == "No two of these can share an animal:"
  expect text_of(tab, "#witnesses li") == "1 sacrum, front end | 2 sacrum"

  tab.click("Evidence")
  expect tab.is_visible("2 bones that can't share an animal")
  expect text_of(tab, "#pairs small") == "Both have the front end of the sacrum."
  report = written_report(tab)
  expect report.contains("At least 2 animals.") and report.contains("The minimum of 2 rests on:")
  expect report.contains(shortfall) and report.contains("Doubtful pieces still to measure: 7.")
}

test "every pair of a long list can be reached" {
  tab = open_with(List.filled(7, fossil(:sacrum, :midline)))
  tab.click("Evidence")
  expect tab.count(css("#pairs li")) == 15
  tab.click("Show more of the 21 pairs")
  expect tab.texts(css("#pairs small")) == List.filled(21, "Both are a whole sacrum.")
  expect written_report(tab).lines().count(line => line.ends_with("a whole sacrum.")) == 21
}

test "the lineup has the measured animals, to scale" {
  tab = open_with([
    Piece { ..fossil(:femur, :left), measurement: :taken(425) },
    fossil(:femur, :left),
    Piece { ..fossil(:femur, :left), measurement: :taken(850) },
  ])

  // The silhouette is 874 units long, and the animals are 425 and 850 cm.
  expect tab.count(css(".figure")) == 2
  expect (tab.attribute(css(".figure.animal-0"), "transform") else "").contains("scale(0.486)")
  expect (tab.attribute(css(".figure.animal-2"), "transform") else "").contains("scale(0.973)")
}

test "a set that disagrees with the table is warned of wherever its sizes and maturities show" {
  tab = open_with(
    [
      Piece { ..fossil(:femur, :left), maturity: :juvenile, measurement: :taken(850) },
      Piece { ..fossil(:ulna, :left), maturity: :subadult, measurement: :taken(270) },
      Piece { ..fossil(:tibia, :left), maturity: :adult, measurement: :taken(360) },
      Piece { ..fossil(:sacrum, :midline), maturity: :old_adult, measurement: :taken(400) },
    ],
    [articulated(1, 2), articulated(2, 3)],
  )

  warnings = ["sizes", "maturities"].map(
    it => "The {it} of No. 1 and No. 3 disagree, though links put them in one animal. Check them again. Meanwhile all the {it} in their set are left out."
  )
  expect tab.texts(css(".verdict .disagreement")) == warnings
  expect text_of(tab, ".summary") == "4 pieces, old adult, 5.2–6.2 m long"
  open_sheet(tab, 2)
  expect tab.texts(css("dialog .disagreement")) == warnings
  tab.click("Close")
  open_sheet(tab, 4)
  expect text_of(tab, "dialog .disagreement") == ""

  answer(tab, ["Close", "Sizes"])
  expect text_of(tab, ".range")
    == "7.8–9.2 m left out | 7.8–9.2 m left out | 5.2–6.2 m | 3.9–4.6 m left out"
  expect tab.count(css(".left-out .bar")) == 3 and tab.count(css("#left-out")) == 1
  expect written_report(tab).contains(warnings.join("\n\n"))
}
