import test_tabs { css, open_tab }
import ./helpers { answer, listed_under, make_link, open_sheet, open_with, text_of, written_report }
import ./rules/anatomy { Bone }
import ./rules/practice { Practice }
import ./rules/quarry { articulated, fit, jumble, linked_jumble }
import ./wording/words

with test_tabs

test "a first visit opens on the practice crate" {
  tab = open_tab("/")
  expect tab.texts(css(".animal h3")) == ["Animal A", "Animal B"]
}

test "the README's first crate goes from its first bone to its report as shown" {
  tab = open_tab("/")
  tab.click("New crate")
  tab.type("Crate name", "Quarry 7")
  answer(tab, ["Femur", "Left", "Hip end", "Adult"])
  answer(tab, ["Femur", "Left", "Shaft and knee end", "Can't tell"])
  answer(tab, ["Tibia", "Left", "Whole", "Adult"])
  expect text_of(tab, "#headline") == "It could be one animal"
  expect listed_under(tab, 0)[0] == "1 left femur, hip end"

  make_link(tab, 1, :fit, 2)
  tab.click("2. Measure pairs")
  tab.type("Width of the hip end, No. 1", "200")
  tab.type("Full length, No. 3", "540")
  tab.click("Compare")
  expect text_of(tab, "#headline") == "At least 2 animals"
  expect written_report(tab).trim() == """
    Quarry 7

    At least 2 animals. Don't catalog this crate as one animal.

    The minimum of 2 rests on:
      No. 1, left femur, hip end
      No. 3, left tibia
      No. 1 and No. 3: No. 1 suits an animal of 7.3–9.7 m, and No. 3 one of 5.8–6.9 m.

    Animal A, in one possible grouping: adult, 7.3–9.7 m long
      No. 1, left femur, hip end. Fits No. 2.
      No. 2, left femur, shaft and knee end. Fits No. 1.

    Animal B, in one possible grouping: adult, 5.8–6.9 m long
      No. 3, left tibia

    Sizes come from a sample table of proportions. Allows ±8% from a length, and ±14% from a width. Doubtful pieces still to measure: 0.
    """
  expect tab.downloads()[0].name == "Quarry 7.txt"
}

// The thirds of a bone that each clip shows.
const clips: List<(Text, Text)> = [
  ("whole", "123"), ("head_and_middle", "12"), ("middle_and_tail", "23"), ("head", "1"),
  ("middle", "2"), ("tail", "3"),
]

test "no skeleton on the page has a third of a bone twice, and every piece is drawn" (seed: u64) {
  set_time_limit(2m)
  pieces = jumble(seed, Size(seed % 13), [Bone.femur, :sacrum])
  tab = open_with(pieces)
  expect tab.count(css(".animal .found")) == pieces.size
  for piece in pieces {
    expect tab.attribute(
      css(".animal [data-bone={piece.bone.name}] [data-number='{piece.number}']"),
      "clip-path",
    ) == "url(#portion-{piece.portion.name})"
  }

  for animal in 0..tab.count(css(".animal")) {
    for (bone, side) in [("femur", "left"), ("femur", "right"), ("sacrum", "midline")] {
      place = "[aria-label='The skeleton of {words.animal_name(animal)}'] [data-bone={bone}][data-side={side}]"
      var drawn = ""
      for (clip, thirds) in clips {
        drawn.add(thirds.repeat(tab.count(css("{place} [clip-path='url(#portion-{clip})']"))))
      }

      expect Set.of(drawn.bytes).size == drawn.size
      expect drawn.is_empty() == (tab.count(css("{place} .found")) == 0)
    }
  }
}

test "the page's minimum comes with that many bones, and a reason for each pair of them" (
  seed: u64,
) {
  set_time_limit(2m)
  tab = open_with(jumble(seed, Size(1 + seed % 12)))
  tab.click("Evidence")
  bones = tab.count(css("#witnesses li"))
  headline = text_of(tab, "#headline")
  expect if bones == 1 {
    not headline.starts_with("At least")
  } else {
    headline == "At least {bones} animals"
  }

  expect tab.count(css("#pairs .badge")) == min(bones * (bones - 1) / 2, 15)
}

test "the page draws linked pieces on one skeleton, and those that fit on one side of it" {
  crate = linked_jumble(u64(each(0..12) * 16 + 64), 10, :usual)
  tab = open_with(crate.pieces, crate.links)
  for link in crate.links {
    (one, other) = ("[data-number='{link.first}']", "[data-number='{link.second}']")
    shared = if link.bond == :fit { "[data-side]" } else { ".animal" }
    expect tab.count(css("{shared}:has({one}) {other}")) == 1
  }
}

test "every view of the findings follows when another tab takes its pieces away, and brings them back" {
  tab = open_tab("/")
  answer(tab, [each("Skeletons", "Evidence", "Sizes", "Inventory"), "2. Measure pairs"])
  tab.click(css("#witnesses button", text: "1 left femur"))
  other = open_tab("/")
  other.click("New crate")
  expect text_of(tab, "#headline") == "The crate is empty" and tab.count(css(".piece")) == 0
  other.click("Undo")
  expect text_of(tab, "#headline") == "At least 2 animals" and tab.count(css("dialog")) == 0
}

test "every view of the findings fits a phone" {
  tab = open_tab("/")
  tab.resize(360, 740)
  for label in ["Skeletons", "Evidence", "Sizes", "Inventory", "2. Measure pairs"] {
    tab.click(label)
    expect not tab.overflows_horizontally(css("html"))
  }
}

test "links, their warnings and the list of pieces to link fit a phone" {
  tab = open_with(Practice.bonebed.crate().pieces, [fit(3, 4), articulated(3, 11)])
  tab.resize(360, 740)
  for label in ["Evidence", "Sizes", "Inventory", "Skeletons"] {
    tab.click(label)
    expect not tab.overflows_horizontally(css("html"))
  }

  open_sheet(tab, 3)
  tab.click("Fits at the break…")
  expect not tab.overflows_horizontally(css("dialog.piece-sheet"))
}

test "random steps never break a page with links" {
  set_time_limit(2m)
  crate = linked_jumble(80, 12, :usual)
  open_with(crate.pieces, crate.links).run_random_steps(120)
}

test "random steps never break the page" {
  set_time_limit(2m)
  open_tab("/").run_random_steps(120)
}
