import csv
import test_tabs { BrowserTab, css }
import ../helpers { answer, open_with, text_of }
import ../rules/anatomy { Bone }
import ../rules/piece { Piece }
import ../rules/quarry { articulated, fit, fossil }

with test_tabs

fn open_inventory() -> BrowserTab {
  tab = open_with([
    Piece { ..fossil(:femur, :left, :tail), maturity: :adult, measurement: :taken(185) },
    Piece { ..fossil(:femur, :left), measurement: :impossible, note: "=HC, 7" },
  ])

  tab.click("Inventory")
  tab
}

test "the inventory lists each piece with its animal, and opens its sheet" {
  tab = open_inventory()
  expect text_of(tab, "#inventory tbody tr:first-child td")
    == "No. 1 | Femur | left | knee end | adult | 185 mm width of the knee end | A"
  tab.type("Search the pieces", "HC")
  expect text_of(tab, "#inventory .letter") == "B"
  tab.click("Open No. 2")
  expect text_of(tab, "#facts") == "Maturity unknown. It can't be measured."
}

test "the CSV has every piece, and a note can't run as a formula" {
  tab = open_inventory()
  tab.click("Download as CSV")
  expect csv.rows(tab.downloads()[0].text(), ',')[1..] == [
    ["1", "Femur", "left", "knee end", "adult", "width of the knee end", "185", "A", "", ""],
    ["2", "Femur", "left", "whole", "unknown", "not possible", "", "B", "'=HC, 7", ""],
  ]
}

test "the CSV's columns are named, and each side is given as it was described" {
  tab = open_with([fossil(:ulna, :right), fossil(:ulna, :unknown), fossil(:sacrum, :midline)])
  answer(tab, ["Inventory", "Download as CSV"])
  text = tab.downloads()[0].text()
  expect text.contains("No.,Bone,Side,Portion,Maturity,Measured,mm,Proposed animal,Note,Links")
  expect csv.rows(text, ',')[1..].map(row => row[2]) == ["right", "unknown", "midline"]
}

test "the inventory and the CSV's last column give each piece's links" {
  tab = open_with(
    [
      fossil(:femur, :left, :head),
      fossil(:femur, :unknown, :middle),
      fossil(:femur, :unknown, :tail),
      fossil(:sacrum, :midline),
      fossil(:ulna, :left),
    ],
    [articulated(4, 2), fit(2, 3), fit(1, 2)],
  )

  links: List<Text> = [
    "Fits No. 2.",
    "Fits No. 1 and No. 3. Lay articulated with No. 4.",
    "Fits No. 2.",
    "Lay articulated with No. 2.",
    "",
  ]

  answer(tab, ["Inventory", "Download as CSV"])

  // The table doesn't show an empty cell.
  expect tab.texts(css("#inventory tbody td:last-child")) == links[..4]
  rows = csv.rows(tab.downloads()[0].text(), ',')[1..]
  expect rows.map(row => row[9]) == links and rows[1][2] == "unknown"
}

test "a long inventory has pages, a search looks through them all, and the CSV has every piece" {
  var sacra = List.filled(28, fossil(:sacrum, :midline))
  sacra[1].note = "HC-9"
  tab = open_with(sacra)
  expect text_of(tab, "#headline") == "At least 28 animals"
  expect tab.texts(css(".animal h3"))[25..] == ["Animal Z", "Animal AA", "Animal AB"]

  tab.click("Inventory")
  expect tab.count(css("#inventory tbody tr")) == 25
  tab.click("Next page")
  expect text_of(tab, "#inventory .letter") == "Z | AA | AB"
  tab.type("Search the pieces", "HC")
  expect text_of(tab, "#inventory tbody td:first-child") == "No. 2"
  tab.click("Download as CSV")
  expect csv.rows(tab.downloads()[0].text(), ',')[1..].map(row => row[0])
    == List.filled_by(28, at => "{at + 1}")
}

fn is_all_in_view(tab: BrowserTab) -> Bool {
  not tab.overflows_horizontally(css("html, #inventory, #inventory div, #inventory td"))
}

test "a piece's links show in full, without scrolling sideways" {
  tab = open_with(
    [
      fossil(:femur, :left),
      fossil(:tibia, :left, :middle_and_tail),
      fossil(:fibula, :left),
    ],
    [articulated(2, 1), articulated(2, 3)],
  )

  tab.click("Inventory")
  for width in [390, 1366, 1920] {
    tab.resize(width, 900)
    expect text_of(tab, "#inventory tbody tr:nth-child(2) td:last-child")
      == "Lay articulated with No. 1 and No. 3."
    expect is_all_in_view(tab)
  }
}

test "the longest cells fit at any width, and each number stays on one line" {
  set_time_limit(2m)
  scapula = Piece {
    ..fossil(:scapula, :unknown, :head_and_middle),
    maturity: :old_adult,
    measurement: :taken(3000),
    note: "W".repeat(364),
  }

  others = Bone.all.filter(bone => bone.is_paired).map(bone => fossil(bone, :left))
  tab = open_with([scapula] + others, List.filled_by(10, at => articulated(1, at + 2)))
  tab.click("Inventory")

  // The table is at its narrowest at 853 and 1295 px. A pixel less, and its rows are cards.
  for width in [320, 390, 852, 853, 960, 1294, 1295, 1366, 1920] {
    tab.resize(width, 900)
    expect is_all_in_view(tab)
    for (selector, count) in [("button.tag", 11), ("span.tag", 20)] {
      heights = tab.bounding_boxes(css("#inventory {selector}")).map(box => box.height)
      expect heights.size == count and heights.all(height => height < 30.0)
    }
  }
}
