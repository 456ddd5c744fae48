import test_tabs { css }
import ../helpers {
  answer, listed_under, make_link, open_sheet, open_with, place_of, saved_pieces, text_of,
  written_report,
}
import ../rules/anatomy { Bone }
import ../rules/piece { Piece }
import ../rules/quarry { fossil }

with test_tabs

test "the minimum comes with that many bones, and a reason for every pair" {
  tab = open_with([
    Piece { ..fossil(:femur, :left), maturity: :adult, measurement: :taken(850) },
    fossil(:ulna, :left),
    Piece { ..fossil(:femur, :left, :middle_and_tail), maturity: :juvenile },
    Piece { ..fossil(:tibia, :right), maturity: :adult, measurement: :taken(540) },
  ])

  expect tab.texts(css("#headline")) == ["At least 3 animals"]
  expect tab.texts(css("#witnesses li"))
    == ["1 left femur", "3 left femur, shaft and knee end", "4 right tibia"]
  expect tab.count(css("#shortfall")) == 0
  tab.click("Evidence")
  expect tab.attribute(css(".witnesses li:nth-child(2) .found"), "clip-path")
    == "url(#portion-middle_and_tail)"
  expect tab.texts(css("#pairs .badge")) == ["Duplicate", "Size", "Maturity"]
  expect tab.texts(css("#pairs small")) == [
    "Both have the shaft and knee end of the left femur.",
    "No. 1 suits an animal of 7.8–9.2 m, and No. 4 one of 5.8–6.9 m.",
    "No. 3 is juvenile, and No. 4 is adult.",
  ]
}

test "two ends of one bone are one animal" {
  tab = open_with([fossil(:femur, :left, :head), fossil(:femur, :left, :middle_and_tail)])
  expect tab.texts(css("#headline")) == ["It could be one animal"]
  expect tab.count(css("#witnesses li")) == 1 and tab.count(css(".animal")) == 1
  tab.click("Evidence")
  expect tab.is_visible("No two pieces clash")
}

test "pieces that only fit in pairs aren't called one animal" {
  tab = open_with(List.filled(3, fossil(:tibia, :unknown)))
  expect tab.texts(css("#headline")) == ["It won't go together as one"]
  expect tab.has_text(css("#shortfall"), "takes 2 skeletons") and tab.count(css(".animal")) == 2
}

test "each verdict comes with its own advice" {
  (shins, advice) = each(
    (0, "Describe the first bone, and a skeleton will begin to fill in."),
    (
      2,
      "The minimum is 1, and every piece fits one skeleton. That allows cataloging them together, but doesn't prove that they belong.",
    ),
    (
      3,
      "The minimum is 1, since no two pieces clash. Even so, don't catalog the crate as one animal.",
    ),
  )

  tab = open_with(List.filled(Size(shins), fossil(:tibia, :unknown)))
  expect text_of(tab, "#recommendation") == advice
  expect text_of(tab, ".proof small") == if shins == 0 { "" } else { "Any one bone proves one:" }
}

test "the stated minimum is the number of its bones, even when more skeletons are drawn" {
  sacra = [fossil(:sacrum, :midline, :head), fossil(:sacrum, :midline)]
  tab = open_with(sacra + List.filled(5, fossil(:tibia, :unknown)))
  shortfall = "The best grouping found takes 3 skeletons. Pieces can fit two at a time and still not all fit together. Telling the unknown sides apart may close the gap."
  expect text_of(tab, "#headline") == "At least 2 animals" and tab.count(css(".animal")) == 3
  expect text_of(tab, "#recommendation") == "Don't catalog this crate as one animal."
  expect text_of(tab, "#shortfall") == shortfall
  expect text_of(tab, ".proof small") == "No two of these can share an animal:"
  expect text_of(tab, "#witnesses li") == "1 sacrum, front end | 2 sacrum"

  tab.click("Evidence")
  expect tab.is_visible("2 bones that can't share an animal")
  expect text_of(tab, "#pairs small") == "Both have the front end of the sacrum."
  report = written_report(tab)
  expect report.contains("At least 2 animals.") and report.contains("The minimum of 2 rests on:")
  expect report.contains(shortfall) and report.contains("Doubtful pieces still to measure: 7.")
}

test "every pair of a long list can be reached" {
  tab = open_with(List.filled(7, fossil(:sacrum, :midline)))
  tab.click("Evidence")
  expect tab.count(css("#pairs li")) == 15
  tab.click("Show more of the 21 pairs")
  expect tab.texts(css("#pairs small")) == List.filled(21, "Both are a whole sacrum.")
  expect written_report(tab).lines().count(line => line.ends_with("a whole sacrum.")) == 21
}

test "the lineup has the measured animals, to scale" {
  tab = open_with([
    Piece { ..fossil(:femur, :left), measurement: :taken(425) },
    fossil(:femur, :left),
    Piece { ..fossil(:femur, :left), measurement: :taken(850) },
  ])

  // The silhouette is 874 units long, and the animals are 425 and 850 cm.
  expect tab.count(css(".figure")) == 2
  expect (tab.attribute(css(".figure.animal-0"), "transform") else "").contains("scale(0.486)")
  expect (tab.attribute(css(".figure.animal-2"), "transform") else "").contains("scale(0.973)")
}

test "a fit passes on a side, and articulation doesn't" {
  tab = open_with([
    fossil(:tibia, :left, :head),
    fossil(:tibia, :unknown, :middle_and_tail),
    fossil(:tibia, :left, :tail),
  ])

  expect text_of(tab, "#headline") == "It could be one animal"
  make_link(tab, 1, :fit, 2)
  expect text_of(tab, "#headline") == "At least 2 animals"
  expect place_of(tab, 1) == (0, "left") and place_of(tab, 2) == (0, "left")
  expect saved_pieces(tab)[1].side == :unknown
  tab.click("Evidence")
  expect text_of(tab, "#pairs strong") == "No. 2 and No. 3"
  expect text_of(tab, "#pairs small")
    == "Both have the ankle end of the left tibia. No. 2 counts as left, since it fits No. 1."

  tab.click("Skeletons")
  open_sheet(tab, 2)
  answer(tab, ["Remove the link to No. 1", "Close"])
  make_link(tab, 1, :articulated, 2)
  expect text_of(tab, "#headline") == "It could be one animal" and place_of(tab, 2) == (0, "right")
}

test "three articulated pairs that each repeat a bone of the others are three animals" {
  bones = [Bone.femur, :femur, :tibia, :tibia, :fibula, :fibula]
  tab = open_with(bones.map(bone => fossil(bone, :left)))
  expect text_of(tab, "#headline") == "At least 2 animals"
    and tab.is_visible("Measure 6 doubtful pieces")
  for (first, second) in [(1, 3), (2, 5), (4, 6)] { make_link(tab, first, :articulated, second) }
  expect text_of(tab, "#headline") == "At least 3 animals"
  expect text_of(tab, "#which-grouping") == "A possible grouping"
  expect [0, 1, 2].map(animal => listed_under(tab, animal).join(", "))
    == ["1 left femur, 3 left tibia", "2 left femur, 5 left fibula", "4 left tibia, 6 left fibula"]

  answer(tab, ["2. Measure pairs", "Evidence"])
  expect tab.is_visible("Nothing to measure") and tab.count(css("#waiting")) == 0
  reasons: List<Text> = [
    "Both are a whole left femur.",
    "No. 1 clashes with No. 4 through No. 3. No. 3 and No. 4 are both a whole left tibia. No. 1 lay articulated with No. 3.",
    "No. 2 clashes with No. 4 through No. 5 and No. 6. No. 5 and No. 6 are both a whole left fibula. No. 2 lay articulated with No. 5. No. 4 lay articulated with No. 6.",
  ]

  expect text_of(tab, "#pairs strong") == "No. 1 and No. 2 | No. 1 and No. 4 | No. 2 and No. 4"
  expect tab.texts(css("#pairs small")) == reasons
  written = written_report(tab)
  expect reasons.all(reason => written.contains(reason))
}

test "a mended bone of unknown side may fit neither side, and still prove nothing" {
  tab = open_with([
    fossil(:femur, :unknown, :head),
    fossil(:femur, :unknown, :middle_and_tail),
    fossil(:femur, :left, :head),
    fossil(:femur, :right, :tail),
  ])

  expect text_of(tab, "#headline") == "It could be one animal"
  make_link(tab, 1, :fit, 2)
  expect text_of(tab, "#headline") == "It won't go together as one"
    and tab.count(css("#witnesses li")) == 1
  expect text_of(tab, "#which-grouping") == "A possible grouping"
  expect tab.count(css(".animal")) == 2 and place_of(tab, 1) == place_of(tab, 2)
}
