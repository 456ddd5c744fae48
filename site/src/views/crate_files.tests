import test_tabs { BrowserTab, css }
import ../helpers { answer, listed_under, open_with, text_of }
import ../rules/piece { Piece }
import ../rules/quarry { fossil }

with test_tabs

fn open_two_animals() -> BrowserTab {
  open_with([
    Piece { ..fossil(0, :femur, :left), measurement: :taken(850), note: "HC-1" },
    Piece { ..fossil(0, :femur, :left, :head), maturity: :juvenile },
  ])
}

fn choose_file(tab: BrowserTab, text: Str) {
  tab.add_file("crate.json", "application/json", text.bytes)
  tab.type(css("input[type=file]"), "crate.json")
}

test "a downloaded crate opens again" {
  tab = open_two_animals()
  answer(tab, ["Download", "The crate, to open later", "New crate", "Replace"])
  expect tab.downloads()[0].name == "Test crate.json" and tab.is_disabled("Download")
  choose_file(tab, tab.downloads()[0].text())
  expect text_of(tab, "#headline") == "At least 2 animals"
  expect tab.value("Crate name") == "Test crate"
}

test "another kind of file is refused, and the crate stays" {
  tab = open_two_animals()
  choose_file(tab, each("", "\{}", "No.,Bone"))
  expect tab.is_visible("That file isn't a crate from this page.")
  expect listed_under(tab, 0) == ["1 left femur"]
}

test "the report has the verdict, the evidence and the grouping" {
  tab = open_two_animals()
  answer(tab, ["Download", "The report, as text"])
  expect tab.downloads()[0].text().trim() == """
    Test crate

    At least 2 animals. Don't catalog this crate as one animal.

    The minimum of 2 rests on:
      No. 1, left femur (HC-1)
      No. 2, left femur, hip end
      No. 1 and No. 2: Both have the hip end of the left femur.

    Animal A, in one possible grouping: maturity unknown, 7.8–9.2 m long
      No. 1, left femur (HC-1)

    Animal B, in one possible grouping: juvenile, not measured
      No. 2, left femur, hip end

    Sizes come from a sample table of proportions. Allows ±8% from a length, and ±14% from a width. Doubtful pieces still to measure: 0.
    """
}
