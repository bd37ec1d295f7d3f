// Helpers that open a page in a BrowserTab, or read what it shows.
import json
import test_tabs { BoundingBox, BrowserTab, css, open_blank_tab }
import ../rules/encounters { Ledger }
import ../rules/game { Game, read_saved }
import ../rules/hens { Hen }
import ./results { society_with }
import ./saves { flock_of }

// A page that's open takes this for another tab's save, and follows it.
pub fn store_save(tab: BrowserTab, text: Str) { tab.store(:local, "game", text) }

// Has the tab show this game in place of its own, with no reload.
pub fn show_game(tab: BrowserTab, game: Game) { store_save(tab, json.encode(game)) }

pub fn open_game(game: Game) -> BrowserTab {
  tab = open_blank_tab()
  show_game(tab, game)
  tab.visit("/")
  tab
}

// Dawn, for a flock of twelve with these results.
pub fn open_dozen(results: Ledger) -> BrowserTab {
  open_game(flock_of(12, society_with(results)).game())
}

pub fn saved_game(tab: BrowserTab) -> Game {
  read_saved(tab.stored(:local, "game") else "") else panic("no game is saved")
}

// The text of the one element that a selector finds.
pub fn text_of(tab: BrowserTab, selector: Str) -> Text {
  [text] = tab.texts(css(selector)) else panic("there isn't exactly one such element")
  text
}

// The numbers in an attribute such as a path or a transform.
pub fn numbers_in(tab: BrowserTab, target: Str, attribute: Str) -> List<F64> {
  text = tab.attribute(target, attribute) else panic("there's no such attribute")
  spaced = text.replace("(", " ").replace(")", " ")
  spaced.words().list().filter_map(word => word.to_float())
}

pub fn is_inside(box: BoundingBox, frame: BoundingBox) -> Bool {
  frame.x <= box.x
    and box.x + box.width <= frame.x + frame.width
    and frame.y <= box.y
    and box.y + box.height <= frame.y + frame.height
}

pub fn expect_apart(boxes: [BoundingBox]) {
  for count, box in boxes {
    expect boxes[..count].filter(other => other.overlaps(box)) == []
  }
}

pub fn list_hens(tab: BrowserTab) {
  tab.click(if tab.is_visible("All hens") { "All hens" } else { "Hens" })
}

// What the list of hens says of her day.
pub fn condition_of(tab: BrowserTab, hen: Hen) -> Text {
  list_hens(tab)
  text_of(tab, ".roster tr:has(.hen-{hen.name}) td:nth-child(2)")
}
