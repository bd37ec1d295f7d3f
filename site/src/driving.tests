// Steps that several files of page tests share.
import json
import test_tabs { BrowserTab, css, open_blank_tab }
import ./rules/game { Game, read_saved }

pub fn open_game(game: Game) -> BrowserTab {
  tab = open_blank_tab()
  tab.store(:local, "game", json.encode(game))
  tab.visit("/")
  tab
}

pub fn saved_game(tab: BrowserTab) -> Game {
  read_saved(tab.stored(:local, "game") else "") else panic("no game is saved")
}

// The text of the one element that a selector finds.
pub fn text_of(tab: BrowserTab, selector: Str) -> Text {
  [text] = tab.texts(css(selector)) else panic("there isn't exactly one such element")
  text
}
