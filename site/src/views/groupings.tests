import test_tabs { BrowserTab, css }
import ../helpers { answer, correct, listed_under, open_with, text_of, written_report }
import ../rules/piece { Piece }
import ../rules/quarry { articulated, fit, fossil }

with test_tabs

// The portion of a piece that's drawn in this place on this animal's skeleton.
fn drawn(tab: BrowserTab, animal: Int, bone: Str, side: Str, number: Int) -> Text? {
  place = ".animal-{animal} [data-bone={bone}][data-side={side}]"
  tab.attribute(css("{place} [data-number='{number}']"), "clip-path")
}

test "each piece is drawn once, in its place, and cut to its portion" {
  tab = open_with([
    fossil(:femur, :left),
    fossil(:femur, :left, :tail),
    fossil(:femur, :unknown, :head_and_middle),
    fossil(:sacrum, :midline, :middle),
  ])

  expect tab.count(css(".animal .found")) == 4
  expect drawn(tab, 0, "femur", "left", 1) == "url(#portion-whole)"
  expect drawn(tab, 1, "femur", "left", 2) == "url(#portion-tail)"
  expect drawn(tab, 1, "femur", "left", 3) == "url(#portion-head_and_middle)"
  expect drawn(tab, 0, "sacrum", "midline", 4) == "url(#portion-middle)"
  expect tab.attribute(css(".animal .guess"), "data-number") == "3"
  expect listed_under(tab, 1)
    == ["2 left femur, knee end", "3 femur of unknown side, hip end and shaft"]
}

test "an animal's heading gives its pieces, maturity and length" {
  tab = open_with([
    Piece { ..fossil(:femur, :left), maturity: :adult, measurement: :taken(850) },
    Piece { ..fossil(:tibia, :left), maturity: :subadult, measurement: :taken(660) },
    Piece { ..fossil(:ulna, :left), maturity: :old_adult, measurement: :taken(100) },
  ])

  expect tab.texts(css(".summary"))
    == ["2 pieces, subadult to adult, 7.8–8.5 m long", "1 piece, old adult, 2.8–3.4 m long"]
  expect not tab.is_visible("Another grouping")
}

test "the other groupings come round in turn" {
  tab = open_with([fossil(:femur, :left), fossil(:femur, :left), fossil(:ulna, :right)])
  expect listed_under(tab, 1) == ["2 left femur"]
  tab.click("Another grouping")
  expect listed_under(tab, 1) == ["2 left femur", "3 right ulna"]
  expect tab.has_text(css("#which-grouping"), "grouping 2 of the 2 found")
  tab.click("Another grouping")
  expect listed_under(tab, 1) == ["2 left femur"]
}

test "a change to the groupings goes back to the first grouping" {
  tab = open_with([fossil(:femur, :left), fossil(:femur, :left), fossil(:ulna, :right)])
  answer(tab, ["Another grouping", "Tibia", "Left", "Whole", "Adult"])
  expect tab.has_text(css("#which-grouping"), "grouping 1 of")
}

const ulna_with_second_femur = "No. 2, left femur\n  No. 3, right ulna"

test "the colors, the inventory and the report follow the grouping that's drawn" {
  tab = open_with([fossil(:femur, :left), fossil(:femur, :left), fossil(:ulna, :right)])
  tab.click("Another grouping")
  expect text_of(tab, ".animal .piece.animal-1") == "2 left femur | 3 right ulna"
  tab.click("Inventory")
  expect text_of(tab, "#inventory .letter") == "A | B | B"
  expect written_report(tab).contains(ulna_with_second_femur)
}

test "naming the crate on the way to its report keeps the chosen grouping" {
  tab = open_with([fossil(:femur, :left), fossil(:femur, :left), fossil(:ulna, :right)])
  tab.click("Another grouping")
  tab.type("Crate name", "Jacket 12")
  expect written_report(tab).contains(ulna_with_second_femur)
}

// None of these changes which pieces could go together, in the crate below.
type Aside = rename | write_note | give_maturity | measure | allow_crushing

test "the chosen grouping stays through any changes that leave the same ones to choose from" {
  set_time_limit(2m)
  tab = open_with([
    fossil(:femur, :left), fossil(:femur, :left), fossil(:ulna, :right),
    fossil(:tibia, :left),
  ])

  for _ in 0..each(1..=3) { tab.click("Another grouping") }
  chosen = listed_under(tab, 0)
  for aside in [each(Aside.all), each(Aside.all)] {
    match aside {
      :rename => tab.type("Crate name", "J")
      :write_note => correct(tab, 3, "Field number or note", "HC")
      :give_maturity => correct(tab, 3, "Maturity", "Adult")
      :measure => correct(tab, 3, "Full length, No. 3", "270")
      :allow_crushing => answer(tab, ["Sizes", "Crushed", "Skeletons"])
    }

    expect listed_under(tab, 0) == chosen
  }
}

test "each set is boxed under its skeleton, and a side that a fit gives isn't drawn as a guess" {
  tab = open_with(
    [
      fossil(:femur, :right, :head),
      fossil(:ulna, :left),
      fossil(:sacrum, :midline),
      fossil(:femur, :unknown, :tail),
      fossil(:humerus, :unknown),
    ],
    [fit(1, 4), articulated(5, 2)],
  )

  expect text_of(tab, "[aria-label='The set of No. 1'] li")
    == "1 right femur, hip end | 4 femur of unknown side, knee end"
  expect text_of(tab, "[aria-label='The set of No. 2'] li")
    == "2 left ulna | 5 humerus of unknown side"
  expect tab.count(css(".set")) == 2 and text_of(tab, ".animal > .pieces li") == "3 sacrum"
  expect tab.is_visible("Only pieces in the same box are linked. The rest is a proposal.")
  expect drawn(tab, 0, "femur", "right", 4) == "url(#portion-tail)"
  expect tab.attribute(css(".animal .guess"), "data-number") == "5"
}
