// The ticket's eight cases for links, each followed through the page.
import test_tabs { BrowserTab, css }
import ./helpers {
  answer, choose_file, correct, crate_file, link_to, listed_under, open_sheet, open_with,
  saved_links, saved_pieces, text_of, written_report,
}
import ./rules/anatomy { Bone }
import ./rules/link { Bond }
import ./rules/piece { Piece }
import ./rules/quarry { articulated, fit, fossil, numbered }

with test_tabs

// Returns the refusal, which is empty if the link was made.
fn try_link(tab: BrowserTab, first: Int, bond: Bond, second: Int) -> Text {
  open_sheet(tab, first)
  link_to(tab, bond, second)
  refusal = text_of(tab, "#refusal")
  tab.click("Close")
  refusal
}

fn make_link(tab: BrowserTab, first: Int, bond: Bond, second: Int) {
  expect try_link(tab, first, bond, second) == ""
}

fn headline(tab: BrowserTab) -> Text { text_of(tab, "#headline") }

// The animal and the side that a piece is drawn on.
fn place_of(tab: BrowserTab, number: Int) -> (Int, Text) {
  for animal in 0..tab.count(css(".animal")) {
    for side in ["left", "right"] {
      if tab.count(css(".animal-{animal} [data-side={side}] [data-number='{number}']")) == 1 {
        return (animal, side)
      }
    }
  }

  panic("the piece isn't drawn on either side")
}

const one_animal = "It could be one animal"

test "1: a fit outranks the sizes of two ends, with a warning while they disagree" {
  tab = open_with([
    Piece { ..fossil(:femur, :left, :head), measurement: :taken(200) },
    Piece { ..fossil(:femur, :left, :tail), measurement: :taken(135) },
  ])

  expect headline(tab) == "At least 2 animals"
  make_link(tab, 1, :fit, 2)
  warning = "The sizes of No. 1 and No. 2 disagree"
  expect headline(tab) == one_animal and tab.count(css(".figure")) == 0
  expect text_of(tab, ".summary") == "2 pieces, maturity unknown, sizes left out"
  expect text_of(tab, ".verdict .disagreement").starts_with(warning)
  expect written_report(tab).contains(warning)

  answer(tab, ["Sizes", "Crushed", "Skeletons"])
  expect tab.count(css(".disagreement")) == 0 and not written_report(tab).contains(warning)
  expect text_of(tab, ".summary") == "2 pieces, maturity unknown, 6.3–7.8 m long"
}

test "2: a fit passes on a side, and articulation doesn't" {
  tab = open_with([
    fossil(:tibia, :left, :head),
    fossil(:tibia, :unknown, :middle_and_tail),
    fossil(:tibia, :left, :tail),
  ])

  expect headline(tab) == one_animal
  make_link(tab, 1, :fit, 2)
  expect headline(tab) == "At least 2 animals"
  expect place_of(tab, 1) == (0, "left") and place_of(tab, 2) == (0, "left")
  expect saved_pieces(tab)[1].side == :unknown
  tab.click("Evidence")
  expect text_of(tab, "#pairs strong") == "No. 2 and No. 3"
  expect text_of(tab, "#pairs small")
    == "Both have the ankle end of the left tibia. No. 2 counts as left, since it fits No. 1."

  tab.click("Skeletons")
  open_sheet(tab, 2)
  answer(tab, ["Remove the link to No. 1", "Close"])
  make_link(tab, 1, :articulated, 2)
  expect headline(tab) == one_animal and place_of(tab, 2) == (0, "right")
}

test "3: three articulated pairs that each repeat a bone of the others are three animals" {
  bones = [Bone.femur, :femur, :tibia, :tibia, :fibula, :fibula]
  tab = open_with(bones.map(bone => fossil(bone, :left)))
  expect headline(tab) == "At least 2 animals" and tab.is_visible("Measure 6 doubtful pieces")
  for (first, second) in [(1, 3), (2, 5), (4, 6)] { make_link(tab, first, :articulated, second) }
  expect headline(tab) == "At least 3 animals"
  expect text_of(tab, "#which-grouping") == "A possible grouping"
  expect [0, 1, 2].map(animal => listed_under(tab, animal).join(", "))
    == ["1 left femur, 3 left tibia", "2 left femur, 5 left fibula", "4 left tibia, 6 left fibula"]

  answer(tab, ["2. Measure pairs", "Evidence"])
  expect tab.is_visible("Nothing to measure") and tab.count(css("#waiting")) == 0
  reasons: List<Text> = [
    "Both are a whole left femur.",
    "No. 1 clashes with No. 4 through No. 3. No. 3 and No. 4 are both a whole left tibia. No. 1 lay articulated with No. 3.",
    "No. 2 clashes with No. 4 through No. 5 and No. 6. No. 5 and No. 6 are both a whole left fibula. No. 2 lay articulated with No. 5. No. 4 lay articulated with No. 6.",
  ]

  expect text_of(tab, "#pairs strong") == "No. 1 and No. 2 | No. 1 and No. 4 | No. 2 and No. 4"
  expect tab.texts(css("#pairs small")) == reasons
  written = written_report(tab)
  expect reasons.all(reason => written.contains(reason))
}

test "4: no link or correction can put two left femurs in one set" {
  tab = open_with([fossil(:femur, :left), fossil(:femur, :left), fossil(:sacrum, :midline)])

  why = "Links would put No. 1 and No. 2 in one animal, which would then have the same part of one femur twice."
  make_link(tab, 1, :articulated, 3)
  expect try_link(tab, 2, :articulated, 3) == "Not linked. {why}"
  expect correct(tab, 2, "Side", "Right") == ""
  make_link(tab, 2, :articulated, 3)
  expect correct(tab, 2, "Side", "Left").starts_with("Not saved. {why}")
  expect saved_pieces(tab)[1].side == :right
  expect saved_links(tab) == [articulated(1, 3), articulated(2, 3)]
}

test "5: a set can have two tibias of unknown side, but not three" {
  tab = open_with(List.filled(3, fossil(:tibia, :unknown)))
  make_link(tab, 1, :articulated, 2)
  expect place_of(tab, 1) == (0, "left") and place_of(tab, 2) == (0, "right")
  expect try_link(tab, 2, :articulated, 3).contains("put No. 1, No. 2 and No. 3 in one animal")
  expect saved_links(tab) == [articulated(1, 2)]
}

test "5: fits can't lead from a left to a right" {
  tab = open_with([
    fossil(:ulna, :left, :head),
    fossil(:ulna, :unknown, :middle),
    fossil(:ulna, :right, :tail),
  ])

  make_link(tab, 1, :fit, 2)
  expect try_link(tab, 2, :fit, 3)
    == "Not linked. Fits would make one bone of No. 1 and No. 3, but No. 1 is left and No. 3 is right."
  expect saved_links(tab) == [fit(1, 2)]
}

test "6: a mended bone of unknown side may fit neither side, and still prove nothing" {
  tab = open_with([
    fossil(:femur, :unknown, :head),
    fossil(:femur, :unknown, :middle_and_tail),
    fossil(:femur, :left, :head),
    fossil(:femur, :right, :tail),
  ])

  expect headline(tab) == one_animal
  make_link(tab, 1, :fit, 2)
  expect headline(tab) == "It won't go together as one" and tab.count(css("#witnesses li")) == 1
  expect text_of(tab, "#which-grouping") == "A possible grouping"
  expect tab.count(css(".animal")) == 2 and place_of(tab, 1) == place_of(tab, 2)
}

test "7: a set whose maturities are left out still has its size" {
  tab = open_with([
    Piece { ..fossil(:femur, :left), maturity: :juvenile, measurement: :taken(850) },
    Piece { ..fossil(:tibia, :left), maturity: :adult },
    Piece { ..fossil(:sacrum, :midline), maturity: :old_adult },
  ])

  expect headline(tab) == "At least 2 animals"
  make_link(tab, 1, :articulated, 2)
  expect headline(tab) == one_animal
  expect text_of(tab, ".summary") == "3 pieces, old adult, 7.8–9.2 m long"
  expect text_of(tab, ".disagreement").starts_with("The maturities of No. 1 and No. 2 disagree")
  expect correct(tab, 3, "Full length, No. 3", "400") == ""
  expect headline(tab) == "At least 2 animals"
}

test "8: a link takes away a piece's room, and is kept, removed and brought back with it" {
  tab = open_with([
    Piece { ..fossil(:femur, :left), measurement: :taken(850) },
    Piece { ..fossil(:femur, :left), measurement: :taken(500) },
    fossil(:tibia, :left),
  ])

  expect written_report(tab).contains("No. 3, left tibia. There's room for it in Animal B.")
  make_link(tab, 2, :articulated, 3)
  expect text_of(tab, "#which-grouping") == "A possible grouping"
  expect written_report(tab).contains("No. 3, left tibia. Lay articulated with No. 2.\n")
  open_sheet(tab, 3)
  expect text_of(tab, "#homes")
    == "It's drawn in Animal B. There's room for its whole set in no other animal in this grouping."
  expect text_of(tab, "#rivals small").starts_with("No. 3 clashes with No. 1 through No. 2.")

  tab.reload()
  expect text_of(tab, ".animal-1 .set li") == "2 left femur | 3 left tibia"
  file = crate_file(tab)
  answer(tab, ["New crate", "Replace"])
  choose_file(tab, file)
  expect text_of(tab, ".animal-1 .set li") == "2 left femur | 3 left tibia"

  open_sheet(tab, 3)
  answer(tab, ["Remove", "Humerus", "Left", "Whole", "Can't tell"])
  expect saved_pieces(tab)[2] == numbered(3, :humerus, :left) and saved_links(tab) == []
  answer(tab, ["Undo", "Undo"])
  expect text_of(tab, ".animal-1 .set li") == "2 left femur | 3 left tibia"
}
