import json
import test_tabs { css }
import ../helpers { answer, listed_under, open_with, saved_pieces, text_of }
import ../rules/anatomy { Maturity, Portion, Side }
import ../rules/piece { Piece }
import ../rules/quarry { crate_of, fossil, numbered }

with test_tabs

test "two ends make one animal, and a third end makes two" {
  tab = open_with([])
  expect text_of(tab, "#headline") == "The crate is empty"
  answer(tab, ["Femur", "Left", "Hip end", "Adult"])
  answer(tab, ["Femur", "Left", "Knee end", "Can't tell"])
  expect text_of(tab, "#outcome") == "Added No. 2: left femur, knee end."
  expect text_of(tab, "#headline") == "It could be one animal"

  answer(tab, ["Femur", "Left", "Shaft and knee end", "Juvenile"])
  expect text_of(tab, "#outcome")
    == "Added No. 3: left femur, shaft and knee end. The minimum rises to 2."
  tab.reload()
  expect listed_under(tab, 0) == ["1 left femur, hip end", "2 left femur, knee end"]
  expect text_of(tab, ".summary")
    == "2 pieces, adult, not measured | 1 piece, juvenile, not measured"
}

test "every side, portion and maturity is saved as it was answered" {
  (answers, side, portion, maturity) = each(
    (["Left", "Whole", "Juvenile"], Side.left, Portion.whole, Maturity.juvenile),
    (["Right", "Hip end and shaft", "Subadult"], :right, :head_and_middle, :subadult),
    (["Can't tell", "Shaft and knee end", "Adult"], :unknown, :middle_and_tail, :adult),
    (["Left", "Hip end", "Old adult"], :left, :head, :old_adult),
    (["Right", "Shaft", "Can't tell"], :right, :middle, :unknown),
    (["Can't tell", "Knee end", "Adult"], :unknown, :tail, :adult),
  )

  tab = open_with([])
  tab.click("Femur")
  for label in answers { tab.click(label) }
  expect saved_pieces(tab) == [Piece { ..numbered(1, :femur, side, portion), maturity }]
}

test "the hints for a side and a maturity are beside their own answers" {
  tab = open_with([])
  tab.click("Femur")
  expect tab.has_text("Left", "own left") and tab.has_text("Right", "own right")
  answer(tab, ["Left", "Whole"])
  for (label, sutures) in [
    ("Juvenile", "open"), ("Subadult", "closing"), ("Adult", "fused"), ("Old adult", "gone"),
  ] {
    expect tab.has_text(label, "Sutures {sutures}.")
  }
}

test "each bone's portions are named from its near end to its far end" {
  tab = open_with([])
  for (bone, is_paired, zones) in [
    ("Braincase", false, ["Front end", "Middle", "Neck end"]),
    ("Dentary", true, ["Chin end", "Middle", "Back end"]),
    ("Sacrum", false, ["Front end", "Middle", "Tail end"]),
    ("Scapula", true, ["Shoulder end", "Blade", "Top end"]),
    ("Humerus", true, ["Shoulder end", "Shaft", "Elbow end"]),
    ("Ulna", true, ["Elbow end", "Shaft", "Wrist end"]),
    ("Pubis", true, ["Hip end", "Shaft", "Boot"]),
    ("Ischium", true, ["Hip end", "Shaft", "Lower end"]),
    ("Femur", true, ["Hip end", "Shaft", "Knee end"]),
    ("Tibia", true, ["Knee end", "Shaft", "Ankle end"]),
    ("Fibula", true, ["Knee end", "Shaft", "Ankle end"]),
    ("Metatarsal III", true, ["Ankle end", "Shaft", "Toe end"]),
  ] {
    tab.click(bone)
    if is_paired { tab.click("Left") }
    expect tab.texts(css(".portions strong"))[3..].join(", ") == zones.join(", ")
    tab.reload()
  }
}

test "a midline bone isn't asked for its side, going forward or back" {
  tab = open_with([])
  tab.click("Sacrum")
  expect text_of(tab, "#question") == "Which portion survives?" and tab.is_focused(css("#question"))
  tab.click("Back")
  expect text_of(tab, "#question") == "What bone is it?"
}

test "going back changes an answer, and adds nothing meanwhile" {
  tab = open_with([])
  answer(tab, ["Ulna", "Left", "Whole", "Back", "Back", "Right", "Wrist end"])
  expect tab.count(css(".animal")) == 0
  tab.click("Subadult")
  expect listed_under(tab, 0) == ["1 right ulna, wrist end"]
}

test "a double click answers one question" {
  tab = open_with([])
  answer(tab, ["Ulna", "Left", "Whole"])
  tab.double_click("Adult")
  expect text_of(tab, "#question") == "What bone is it?" and listed_under(tab, 0) == ["1 left ulna"]
}

test "a full crate says so" {
  tab = open_with(List.filled(199, fossil(:femur, :unknown, :head)))
  answer(tab, ["Ulna", "Left", "Whole", "Adult"])
  expect tab.is_visible("The crate is full, at 200 pieces. Remove one to add another.")
}

test "a hand-edited crate that has run out of numbers says that the piece wasn't added" {
  tab = open_with([fossil(:femur, :left)])
  saved = tab.stored(:local, "crate") else panic("the crate was saved")
  tab.store(:local, "crate", saved.replace(`"number":1`, `"number":9223372036854775807`))
  answer(tab, ["Ulna", "Left", "Whole", "Adult"])
  expect text_of(tab, "#outcome") == "That piece wasn't added, since the crate has no room for it."
}

test "a piece is announced by the number that it got, after a change that this tab hadn't heard of" {
  tab = open_with([fossil(:femur, :left), fossil(:tibia, :left)])
  tab.store(:local, "crate", json.encode(crate_of([fossil(:femur, :left)])), is_heard: false)
  answer(tab, ["Ulna", "Left", "Whole", "Adult"])
  expect saved_pieces(tab).size == 2 and text_of(tab, "#outcome") == "Added No. 2: left ulna."
}

// Two scraps of one end would otherwise both be called that end, and count as duplicates.
test "the question about the portion says what to do when no answer is true" {
  tab = open_with([])
  answer(tab, ["Femur", "Left"])
  expect tab.has_text(css(".prompt"), "Leave out a scrap that has no such part.")
}
