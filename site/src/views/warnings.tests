import test_tabs { css }
import ../helpers { answer, correct, make_link, open_sheet, open_with, text_of, written_report }
import ../rules/piece { Piece }
import ../rules/quarry { articulated, fossil }

with test_tabs

test "a fit outranks the sizes of two ends, with a warning while they disagree" {
  tab = open_with([
    Piece { ..fossil(:femur, :left, :head), measurement: :taken(200) },
    Piece { ..fossil(:femur, :left, :tail), measurement: :taken(135) },
  ])

  expect text_of(tab, "#headline") == "At least 2 animals"
  make_link(tab, 1, :fit, 2)
  warning = "The sizes of No. 1 and No. 2 disagree"
  expect text_of(tab, "#headline") == "It could be one animal" and tab.count(css(".figure")) == 0
  expect text_of(tab, ".summary") == "2 pieces, maturity unknown, sizes left out"
  expect text_of(tab, ".verdict .disagreement").starts_with(warning)
  expect written_report(tab).contains(warning)

  answer(tab, ["Sizes", "Crushed", "Skeletons"])
  expect tab.count(css(".disagreement")) == 0 and not written_report(tab).contains(warning)
  expect text_of(tab, ".summary") == "2 pieces, maturity unknown, 6.3–7.8 m long"
}

test "a set whose maturities are left out still has its size" {
  tab = open_with([
    Piece { ..fossil(:femur, :left), maturity: :juvenile, measurement: :taken(850) },
    Piece { ..fossil(:tibia, :left), maturity: :adult },
    Piece { ..fossil(:sacrum, :midline), maturity: :old_adult },
  ])

  expect text_of(tab, "#headline") == "At least 2 animals"
  make_link(tab, 1, :articulated, 2)
  expect text_of(tab, "#headline") == "It could be one animal"
  expect text_of(tab, ".summary") == "3 pieces, old adult, 7.8–9.2 m long"
  expect text_of(tab, ".disagreement").starts_with("The maturities of No. 1 and No. 2 disagree")
  expect correct(tab, 3, "Full length, No. 3", "400") == ""
  expect text_of(tab, "#headline") == "At least 2 animals"
}

test "a set that disagrees with the table is warned of wherever its sizes and maturities show" {
  tab = open_with(
    [
      Piece { ..fossil(:femur, :left), maturity: :juvenile, measurement: :taken(850) },
      Piece { ..fossil(:ulna, :left), maturity: :subadult, measurement: :taken(270) },
      Piece { ..fossil(:tibia, :left), maturity: :adult, measurement: :taken(360) },
      Piece { ..fossil(:sacrum, :midline), maturity: :old_adult, measurement: :taken(400) },
    ],
    [articulated(1, 2), articulated(2, 3)],
  )

  warnings = ["sizes", "maturities"].map(
    it => "The {it} of No. 1 and No. 3 disagree, though links put them in one animal. Check them again. Meanwhile all the {it} in their set are left out."
  )
  expect tab.texts(css(".verdict .disagreement")) == warnings
  expect text_of(tab, ".summary") == "4 pieces, old adult, 5.2–6.2 m long"
  open_sheet(tab, 2)
  expect tab.texts(css("dialog .disagreement")) == warnings
  tab.click("Close")
  open_sheet(tab, 4)
  expect text_of(tab, "dialog .disagreement") == ""

  answer(tab, ["Close", "Sizes"])
  expect text_of(tab, ".range")
    == "7.8–9.2 m left out | 7.8–9.2 m left out | 5.2–6.2 m | 3.9–4.6 m left out"
  expect tab.count(css(".left-out .bar")) == 3 and tab.count(css("#left-out")) == 1
  expect written_report(tab).contains(warnings.join("\n\n"))
}
