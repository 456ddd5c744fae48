// What the page tests share.
import json
import test_tabs { BrowserTab, css, open_blank_tab }
import ./rules/crate { Crate }
import ./rules/link { Bond, Link }
import ./rules/piece { Piece }
import ./rules/quarry { crate_of, fossil }

// Opens the page with these pieces saved, numbered from 1.
pub fn open_with(pieces: [Piece], links: [Link] = []) -> BrowserTab {
  tab = open_blank_tab()
  tab.store(:local, "crate", json.encode(crate_of(pieces, links)))
  tab.visit("/")
  tab
}

// Opens the interview at a doubtful pair, which has the two fields below.
pub fn open_two_ends() -> BrowserTab {
  tab = open_with([fossil(:femur, :left, :head), fossil(:femur, :left, :tail)])
  tab.click("Measure 2 doubtful pieces")
  tab
}

pub const hip_width = "Width of the hip end, No. 1"
pub const knee_width = "Width of the knee end, No. 2"

pub fn saved_crate(tab: BrowserTab) -> Crate {
  json.try_decode<Crate>(tab.stored(:local, "crate") else "") else panic("no crate is saved")
}

pub fn saved_pieces(tab: BrowserTab) -> List<Piece> { saved_crate(tab).pieces }

pub fn saved_links(tab: BrowserTab) -> List<Link> { saved_crate(tab).links }

// The pieces that are listed under each skeleton.
pub fn listed_under(tab: BrowserTab, animal: Int) -> List<Text> {
  tab.texts(css(".animal-{animal} .pieces li"))
}

// The animal and the side that a piece is drawn on.
pub fn place_of(tab: BrowserTab, number: Int) -> (Int, Text) {
  for animal in 0..tab.count(css(".animal")) {
    for side in ["left", "right"] {
      if tab.count(css(".animal-{animal} [data-side={side}] [data-number='{number}']")) == 1 {
        return (animal, side)
      }
    }
  }

  panic("the piece isn't drawn on either side")
}

// Gives these answers in the interview, one after another.
pub fn answer(tab: BrowserTab, answers: [Str]) {
  for label in answers { tab.click(label) }
}

pub fn text_of(tab: BrowserTab, selector: Str) -> Text { tab.texts(css(selector)).join(" | ") }

// Opens a piece's sheet from the list under its skeleton.
pub fn open_sheet(tab: BrowserTab, number: Int) {
  chip = tab.texts(css(".animal button.piece")).first_where(it => it.starts_with("{number} "))
  tab.click(css(".animal button", text: chip else panic("no skeleton has that piece")))
}

// Changes one field of a piece, or tries to. Returns the refusal, which is empty if it was saved.
pub fn correct(tab: BrowserTab, number: Int, field: Str, value: Str) -> ignorable Text {
  open_sheet(tab, number)
  tab.click("Correct or measure")
  tab.type(field, value)
  tab.click("Save")
  refusal = text_of(tab, "#refusal")
  tab.click("Close")
  refusal
}

// Links the piece whose sheet is open to another, or tries to.
pub fn link_to(tab: BrowserTab, bond: Bond, number: Int) {
  tab.click("{bond.label}…")
  tab.type(css("#other-piece"), "{number}")
  tab.press("enter")
}

// The same from a closed sheet. Returns the refusal, which is empty if the link was made.
pub fn try_link(tab: BrowserTab, first: Int, bond: Bond, second: Int) -> Text {
  open_sheet(tab, first)
  link_to(tab, bond, second)
  refusal = text_of(tab, "#refusal")
  tab.click("Close")
  refusal
}

pub fn make_link(tab: BrowserTab, first: Int, bond: Bond, second: Int) {
  expect try_link(tab, first, bond, second) == ""
}

// Gives the Open button a file that holds this text.
pub fn choose_file(tab: BrowserTab, text: Str) {
  tab.add_file("crate.json", "application/json", text.bytes)
  tab.type(css("input[type=file]"), "crate.json")
}

// Replaces a crate of one's own with a file that has these pieces and this name.
pub fn open_file(tab: BrowserTab, pieces: [Piece], name: Str) {
  var crate = crate_of(pieces)
  crate.name = name
  choose_file(tab, json.encode(crate))
  tab.click("Replace")
}

pub fn written_report(tab: BrowserTab) -> Text { download(tab, "The report, as text") }

pub fn crate_file(tab: BrowserTab) -> Text { download(tab, "The crate, to open later") }

fn download(tab: BrowserTab, label: Str) -> Text {
  answer(tab, ["Download", label])
  tab.downloads().last()?.text() else panic("nothing was downloaded")
}
