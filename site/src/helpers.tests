// What the page tests share.
import json
import test_tabs { BrowserTab, css, open_blank_tab }
import ./rules/crate { Crate }
import ./rules/link { Link }
import ./rules/piece { Piece }
import ./rules/quarry { crate_of }

// Opens the page with these pieces saved, numbered from 1.
pub fn open_with(pieces: [Piece], links: [Link] = []) -> BrowserTab {
  tab = open_blank_tab()
  tab.store(:local, "crate", json.encode(crate_of(pieces, links)))
  tab.visit("/")
  tab
}

pub fn saved_pieces(tab: BrowserTab) -> List<Piece> {
  crate =
    json.try_decode<Crate>(tab.stored(:local, "crate") else "") else panic("no crate is saved")
  crate.pieces
}

// The pieces that are listed under each skeleton.
pub fn listed_under(tab: BrowserTab, animal: Int) -> List<Text> {
  tab.texts(css(".animal-{animal} .pieces li"))
}

// Gives these answers in the interview, one after another.
pub fn answer(tab: BrowserTab, answers: [Str]) {
  for label in answers { tab.click(label) }
}

pub fn text_of(tab: BrowserTab, selector: Str) -> Text { tab.texts(css(selector)).join(" | ") }

// Opens a piece's sheet from the list under its skeleton.
pub fn open_sheet(tab: BrowserTab, chip: Str) { tab.click(css(".animal button", text: chip)) }
