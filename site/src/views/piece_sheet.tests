import test_tabs { BrowserTab, css, open_tab }
import ../helpers { listed_under, open_sheet, open_with, text_of }
import ../rules/piece { Piece }
import ../rules/quarry { fossil }

with test_tabs

fn open_femurs() -> BrowserTab {
  open_with([
    Piece { ..fossil(:femur, :left, :head), maturity: :adult, measurement: :taken(200) },
    fossil(:femur, :left, :tail),
    fossil(:femur, :left),
    fossil(:ulna, :right),
  ])
}

test "a piece's sheet says what it could join, and what it clashes with" {
  tab = open_femurs()
  open_sheet(tab, 1)
  expect text_of(tab, "#facts")
    == "Adult. Width of the hip end: 200 mm. Suits an animal of 7.3–9.7 m."
  expect text_of(tab, "#joins li") == "2 left femur, knee end"
  expect text_of(tab, "#rivals strong") == "No. 1 and No. 3"
  expect text_of(tab, "#homes")
    == "It's drawn in Animal A. There's room for it in no other animal in this grouping."

  tab.click("Close")
  open_sheet(tab, 4)
  expect text_of(tab, "#homes") == "It's drawn in Animal A. There's room for it in Animal B."
  expect tab.is_visible("It clashes with nothing")
}

test "the end of another bone, or of the other side's, isn't offered as a join" {
  tab = open_with([
    fossil(:femur, :left, :head),
    fossil(:tibia, :left, :tail),
    fossil(:femur, :right, :tail),
    fossil(:femur, :unknown, :middle),
  ])

  open_sheet(tab, 1)
  expect text_of(tab, "#joins li") == "4 femur of unknown side, shaft"
}

test "pointing at a chip lights up its bone" {
  tab = open_femurs()
  tab.hover(css(".animal button", text: "4 right ulna"))
  expect tab.attribute(css(".found.pointed"), "data-number") == "4"
}

test "removing a piece lowers the minimum, and undo restores it without opening its sheet" {
  tab = open_femurs()
  open_sheet(tab, 3)
  tab.click("Remove")
  expect text_of(tab, "#headline") == "It could be one animal"
  tab.click("Undo")
  expect listed_under(tab, 1) == ["3 left femur"] and tab.count(css("dialog")) == 0
}

test "tabbing to a chip lights up its bone" {
  tab = open_femurs()
  tab.press_in(css(".animal button", text: "2 left femur, knee end"), "tab")
  expect tab.is_focused(css(".animal button", text: "4 right ulna"))
  expect tab.count(css(".found.pointed[data-number='4']")) == 1
}

test "every chip lights up its own bone and no other, by the pointer or by the keyboard" {
  set_time_limit(2m)
  uses_keys = each(false, true)
  tab = open_tab("/")
  tab.click("2. Measure pairs")
  for place in [".specimen", "#witnesses", ".animal"] {
    chips = tab.texts(css("{place} .piece"))
    expect not chips.is_empty()
    for chip in chips {
      target = css("{place} .piece", text: chip)
      if uses_keys { tab.focus(target) } else { tab.hover(target) }
      expect tab.count(css(".found.pointed")) == 1
      expect tab.attribute(css(".found.pointed"), "data-number") == chip.cut(' ').0
    }
  }

  if uses_keys { tab.focus("New crate") } else { tab.hover("New crate") }
  expect tab.count(css(".found.pointed")) == 0
}
