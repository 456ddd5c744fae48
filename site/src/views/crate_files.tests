import json
import test_tabs { BrowserTab, css, open_tab }
import ../helpers {
  answer, choose_file, crate_file, listed_under, open_with, text_of, written_report,
}
import ../rules/piece { Piece }
import ../rules/quarry { articulated, crate_of, fit, fossil, legs }

with test_tabs

fn open_two_animals() -> BrowserTab {
  open_with([
    Piece { ..fossil(:femur, :left), measurement: :taken(850), note: "HC-1" },
    Piece { ..fossil(:femur, :left, :head), maturity: :juvenile },
  ])
}

test "a downloaded crate opens again" {
  tab = open_two_animals()
  file = crate_file(tab)
  answer(tab, ["New crate", "Replace"])
  expect tab.downloads()[0].name == "Test crate.json" and tab.is_disabled("Download")
  choose_file(tab, file)
  expect text_of(tab, "#headline") == "At least 2 animals"
  expect tab.value("Crate name") == "Test crate"
}

test "a crate without a name is called Unnamed crate in its downloads" {
  tab = open_tab("/")
  answer(tab, ["New crate", "Femur", "Left", "Whole", "Can't tell"])
  expect written_report(tab).starts_with("Unnamed crate\n")
  expect crate_file(tab).contains(`"name":""`)
  expect tab.downloads().map(file => file.name) == ["Unnamed crate.txt", "Unnamed crate.json"]
}

test "another kind of file is refused, and the crate stays" {
  tab = open_two_animals()
  choose_file(tab, each("", "\{}", "No.,Bone"))
  expect tab.is_visible("That file isn't a crate from this page.")
  expect listed_under(tab, 0) == ["1 left femur"]
}

test "the report has the verdict, the evidence and the grouping" {
  tab = open_two_animals()
  expect written_report(tab).trim() == """
    Test crate

    At least 2 animals. Don't catalog this crate as one animal.

    The minimum of 2 rests on:
      No. 1, left femur (HC-1)
      No. 2, left femur, hip end
      No. 1 and No. 2: Both have the hip end of the left femur.

    Animal A, in one possible grouping: maturity unknown, 7.8–9.2 m long
      No. 1, left femur (HC-1)

    Animal B, in one possible grouping: juvenile, not measured
      No. 2, left femur, hip end

    Sizes come from a sample table of proportions. Allows ±8% from a length, and ±14% from a width. Doubtful pieces still to measure: 0.
    """
}

test "the report gives each piece's links, and the other animals that have room for its set" {
  tab = open_with(
    [
      fossil(:sacrum, :midline),
      fossil(:sacrum, :midline),
      fossil(:sacrum, :midline),
      fossil(:ulna, :left, :head),
      fossil(:ulna, :unknown, :tail),
      fossil(:ulna, :left, :tail),
      fossil(:tibia, :left),
    ],
    [fit(4, 5), articulated(1, 6)],
  )

  (_, some(animals)) = written_report(tab).cut_text("Animal A,") else panic("it has an animal")
  lines = animals.lines().filter(line => line.starts_with("  No."))
  expect lines.map(line => Text(line.trim())) == [
    "No. 1, sacrum. Lay articulated with No. 6.",
    "No. 6, left ulna, wrist end. Lay articulated with No. 1.",
    "No. 2, sacrum",
    "No. 4, left ulna, elbow end. Fits No. 5. There's room for its whole set in Animal C.",
    "No. 5, ulna of unknown side, wrist end. Fits No. 4. No. 5 counts as left, since it fits No. 4. There's room for its whole set in Animal C.",
    "No. 7, left tibia. There's room for it in Animal A and Animal C.",
    "No. 3, sacrum",
  ]
}

test "the report mentions room only where there is some" {
  tab = open_with([
    Piece { ..fossil(:femur, :left), measurement: :taken(850) },
    Piece { ..fossil(:femur, :left), measurement: :taken(500) },
    fossil(:tibia, :left),
  ])

  lines = written_report(tab).lines().filter(line => line.contains("room"))
  expect lines.join("\n") == "  No. 3, left tibia. There's room for it in Animal B."
}

test "a file is refused if its links break a rule or name a missing piece" {
  tab = open_two_animals()
  leg = crate_of([fossil(:femur, :left), fossil(:tibia, :left)], [articulated(1, 2)])
  (good, bad) = each(("tibia", "femur"), ("articulated", "fit"), (`"second":2`, `"second":3`))
  choose_file(tab, json.encode(leg).replace(good, bad))
  expect tab.is_visible("That file isn't a crate from this page.")
  expect listed_under(tab, 1) == ["2 left femur, hip end"]
}

test "the page and the report agree on the skeletons for a file of forty legs" {
  set_time_limit(2m)
  tab = open_with([])
  expect legs(40).pieces.size == 168
  choose_file(tab, json.encode(legs(40)))
  tab.click("Replace")
  (drawn, report) = (tab.count(css(".animal")), written_report(tab))
  expect drawn <= 20 and report.lines().count(line => line.starts_with("Animal ")) == drawn
  for text in [report, text_of(tab, "#shortfall")] {
    expect text.contains("The best grouping found takes {drawn} skeletons.")
  }
}
