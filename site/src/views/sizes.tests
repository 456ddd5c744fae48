import test_tabs { BrowserTab, css }
import ../helpers { open_with, text_of }
import ../rules/piece { Piece }
import ../rules/quarry { fossil }

with test_tabs

fn open_sizes() -> BrowserTab {
  tab = open_with([
    Piece { ..fossil(:tibia, :left), measurement: :taken(576) },
    fossil(:ulna, :left),
    Piece { ..fossil(:femur, :left), measurement: :taken(850) },
  ])

  tab.click("Sizes")
  tab
}

test "the chart has a bar for each measured piece, longest first" {
  tab = open_sizes()
  expect text_of(tab, ".chart .piece") == "3 left femur | 1 left tibia"
  expect text_of(tab, ".range") == "7.8–9.2 m | 6.2–7.4 m"
  expect text_of(tab, ".axis small") == "0 m | 2 m | 4 m | 6 m | 8 m | 10 m"
  expect tab.attribute(css(".bar[data-number='1']"), "style") == "left: 62%; width: 12%;"
}

test "allowing for crushing can bring two pieces together" {
  tab = open_sizes()
  expect text_of(tab, "#headline") == "At least 2 animals"
  tab.click("Crushed")
  expect text_of(tab, "#allowance") == "Allows ±15% from a length, and ±25% from a width."
  expect text_of(tab, ".range") == "7.2–9.8 m | 5.7–7.9 m"
  expect text_of(tab, "#headline") == "It could be one animal"
}

test "the table shows the figures that are used, even with nothing measured" {
  tab = open_with([])
  tab.click("Sizes")
  expect tab.is_visible("No piece has been measured yet.")
  expect tab.texts(css("#reference tbody td"))
    .chunks(5)
    .any(row => row == ["Femur", "850", "200", "100", "185"])
}

test "the table has the sample's figures, under the right headings" {
  tab = open_with([])
  tab.click("Sizes")
  expect text_of(tab, "#reference thead th") == "Bone | Length | Near end | Middle | Far end"
  expect tab.texts(css("#reference tbody td")).chunks(5).map(row => row.join(" ")).sorted() == [
    "Braincase 190 90 120 170",
    "Dentary 480 75 70 130",
    "Femur 850 200 100 185",
    "Fibula 670 130 35 65",
    "Humerus 360 150 55 115",
    "Ischium 620 200 45 110",
    "Metatarsal III 360 110 50 80",
    "Pubis 700 220 50 340",
    "Sacrum 600 150 110 160",
    "Scapula 720 190 60 150",
    "Tibia 720 220 85 190",
    "Ulna 270 90 35 60",
  ]
}
