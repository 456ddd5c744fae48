import test_tabs { BrowserTab, css, open_tab }
import ../helpers { answer, listed_under, open_file, open_sheet, open_with, saved_pieces, text_of }
import ../rules/anatomy { Side }
import ../rules/piece { Piece }
import ../rules/quarry { fit, fossil, numbered }

with test_tabs

fn open_correction() -> BrowserTab {
  tab = open_with([
    fossil(:femur, :left),
    Piece { ..fossil(:femur, :left, :head), measurement: :taken(200) },
  ])

  open_sheet(tab, 2)
  tab.click("Correct or measure")
  tab
}

test "correcting the side removes a duplicate, and keeps the measurement" {
  tab = open_correction()
  tab.type("Side", "Right")
  tab.type("Portion", "Hip end and shaft")
  tab.type("Maturity", "Adult")
  tab.type("Field number or note", "HC-204")
  tab.click("Save")
  expect text_of(tab, "#facts")
    == "Adult. Width of the hip end: 200 mm. Suits an animal of 7.3–9.7 m."
  expect text_of(tab, ".note") == "HC-204"
  tab.click("Close")
  expect listed_under(tab, 0) == ["1 left femur", "2 right femur, hip end and shaft"]
}

test "a correction that touches nothing saves the piece as it was" {
  (side, chip) = each(
    (Side.left, "1 left ulna, shaft"),
    (:right, "1 right ulna, shaft"),
    (:unknown, "1 ulna of unknown side, shaft"),
  )

  piece = Piece {
    ..numbered(1, :ulna, side, :middle),
    maturity: :subadult,
    measurement: :taken(30),
    note: "HC-7",
  }

  tab = open_with([piece])
  expect listed_under(tab, 0) == [chip]
  open_sheet(tab, 1)
  tab.click("Correct or measure")
  tab.click("Save")
  expect saved_pieces(tab) == [piece]
}

test "a measurement that's typed for another bone is saved for that bone alone" {
  tab = open_correction()
  tab.type("Bone", "Pubis")
  tab.type("Width of the hip end, No. 2", "210")
  tab.type("Bone", "Ischium")
  expect tab.value("Width of the hip end, No. 2") == ""
  tab.type("Width of the hip end, No. 2", "190")
  tab.click("Save")
  expect saved_pieces(tab) == [
    numbered(1, :femur, :left),
    Piece { ..numbered(2, :ischium, :left, :head), measurement: :taken(190) },
  ]
}

test "a width is never taken for a length, or for another bone's" {
  (field, choice) = each(("Portion", "Whole"), ("Bone", "Sacrum"))
  tab = open_correction()
  tab.type(field, choice)
  expect tab.is_visible("The old measurement doesn't apply, and will be dropped.")
  tab.click("Save")
  expect text_of(tab, "#facts") == "Maturity unknown. Not measured yet."
}

test "a side outlasts a change to a midline bone and back, but a measurement doesn't" {
  tab = open_with([Piece { ..fossil(:femur, :right), measurement: :taken(850) }])
  open_sheet(tab, 1)
  tab.click("Correct or measure")
  expect tab.is_visible("Side")
  tab.type("Bone", "Sacrum")
  expect not tab.is_visible("Side")
  tab.type("Bone", "Tibia")
  expect tab.value("Side") == "right"
  tab.click("Save")
  expect saved_pieces(tab) == [numbered(1, :tibia, :right)]
  expect text_of(tab, "#facts") == "Maturity unknown. Not measured yet."
}

test "changing the portion and back loses nothing" {
  tab = open_correction()
  tab.type("Portion", "Whole")
  tab.type("Full length, No. 2", "800")
  tab.type("Portion", "Knee end")
  expect tab.value("Width of the knee end, No. 2") == ""
  tab.type("Portion", "Hip end")
  expect tab.value("Width of the hip end, No. 2") == "200"
}

test "a correction that's abandoned changes nothing" {
  tab = open_correction()
  tab.type("Side", "Right")
  tab.type("Width of the hip end, No. 2", "wide")
  expect tab.is_disabled("Save")
  tab.press("escape")
  expect listed_under(tab, 1) == ["2 left femur, hip end"] and tab.is_disabled("Undo")
  expect tab.count(css("dialog")) == 0
}

test "a bone of one's own isn't offered a practice bone's made-up reading" {
  tab = open_tab("/")
  for (number, name) in [
    (18, "Fibula of unknown side, knee end and shaft"),
    (17, "Right metatarsal III"),
  ] {
    open_sheet(tab, number)
    expect text_of(tab, "#piece-name") == name
    tab.click("Correct or measure")
    expect tab.is_visible("Read the calipers") == (number == 17)
    answer(tab, ["Cancel", "Remove"])
  }

  answer(tab, ["Metatarsal III", "Left", "Whole", "Adult"])
  open_sheet(tab, 17)
  expect text_of(tab, "#piece-name") == "Left metatarsal III"
  tab.click("Correct or measure")
  expect not tab.is_visible("Read the calipers")
}

test "a correction that would break a link is refused whole, and can be mended" {
  (field, was, value, trouble) = each(
    ("Side", "Unknown", "Right", "No. 1 is left and No. 2 is right"),
    ("Portion", "Knee end", "Whole", "both have the hip end"),
    ("Bone", "Femur", "Ulna", "they're from the femur and the ulna"),
  )

  pieces = [numbered(1, :femur, :left, :head), numbered(2, :femur, :unknown, :tail)]
  tab = open_with(pieces, [fit(1, 2)])
  open_sheet(tab, 2)
  tab.click("Correct or measure")
  tab.type("Field number or note", "HC-2")
  tab.type(field, value)
  tab.click("Save")
  expect text_of(tab, "#refusal")
    == "Not saved. Fits would make one bone of No. 1 and No. 2, but {trouble}. If this is right, remove a link first."
  expect saved_pieces(tab) == pieces

  tab.type(field, was)
  expect text_of(tab, "#refusal") == ""
  tab.click("Save")
  expect saved_pieces(tab) == [pieces[0], Piece { ..pieces[1], note: "HC-2" }]
}

test "a half-made correction isn't carried over to the crate that another tab opens" {
  leg = [fossil(:femur, :left), fossil(:tibia, :left)]
  tab = open_with(leg)
  open_sheet(tab, 1)
  tab.click("Correct or measure")
  tab.type("Full length, No. 1", "500")
  open_file(open_tab("/"), leg, each("Other", "Test crate"))
  if tab.count(css("dialog form")) == 0 { tab.click("Correct or measure") }
  expect tab.value("Full length, No. 1") == ""
}
