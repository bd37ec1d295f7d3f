// Steps that several files of page tests share.
import json
import test_tabs { BoundingBox, BrowserTab, css, open_blank_tab }
import ./rules/bird { Bird, Errand }
import ./rules/encounters { Ledger }
import ./rules/game { Game, nightfall, read_saved }
import ./rules/geometry { Point }
import ./rules/hens { Hen }
import ./rules/saves { Save, game_with }
import ./rules/society { Occasion, Society }

pub fn open_game(game: Game) -> BrowserTab {
  tab = open_blank_tab()
  tab.store(:local, "game", json.encode(game))
  tab.visit("/")
  tab
}

// Dawn, for a flock of twelve with these results.
pub fn open_dozen(results: Ledger) -> BrowserTab {
  var save = Save(game_with(Hen.all.map(hen => Bird.asleep(hen, 0))))
  save.set_results(results.encounters)
  open_game(save.game())
}

pub fn saved_game(tab: BrowserTab) -> Game {
  read_saved(tab.stored(:local, "game") else "") else panic("no game is saved")
}

// The text of the one element that a selector finds.
pub fn text_of(tab: BrowserTab, selector: Str) -> Text {
  [text] = tab.texts(css(selector)) else panic("there isn't exactly one such element")
  text
}

// Olive has just run into Duchess. Marigold is in plain view, Pepper is behind a screen, and the
// rest are still in the coop.
pub fn olive_meets_duchess() -> Game {
  var birds = Hen.all[..7].map(hen => Bird.asleep(hen, 60))
  for (hen, at) in [
    (Hen.duchess, Point(300, 400)),
    (Hen.olive, Point(400, 400)),
    (Hen.marigold, Point(60, 600)),
    (Hen.pepper, Point(750, 400)),
  ] {
    birds[Int(hen)] = Bird { hen, at, errand: Errand { purpose: :scratch, to: at, minutes: 9 } }
  }

  var game = game_with(birds)
  _ = game.place(:screen, Point(600, 400))
  game.pass_minute()
  game
}

// The first night, when each hen of a flock of this size has laid.
pub fn full_basket(size: Int, society: Society, has_guest: Bool = false) -> Game {
  var save = Save {
    ..Save(game_with(Hen.all[..size].map(hen => Bird.asleep(hen, 0)))),
    minute: nightfall,
  }

  if has_guest { save.birds.push(Bird.guest(Hen.all[size])) }
  save.set_society(society)
  for hen in Hen.all[..size] { save.add_egg(hen, 1) }

  save.game()
}

// The first six, after Pepper alone has watched Ruby beat Marigold.
pub fn pepper_wants_a_rematch() -> Society {
  var society = Society.settled(Hen.all[..6].filter(hen => hen != :ruby))
  for hen in [Hen.duchess, :pepper, :juniper, :button] { _ = society.meet(hen, :ruby, Occasion {}) }
  _ = society.meet(:ruby, :marigold, Occasion { day: 1, onlookers: [:pepper] })
  society
}

// The numbers in an attribute such as a path or a transform.
pub fn numbers_in(tab: BrowserTab, target: Str, attribute: Str) -> List<F64> {
  text = tab.attribute(target, attribute) else panic("there's no such attribute")
  spaced = text.replace("(", " ").replace(")", " ")
  spaced.words().list().filter_map(word => word.to_float())
}

pub fn is_inside(box: BoundingBox, frame: BoundingBox) -> Bool {
  frame.x <= box.x
    and box.x + box.width <= frame.x + frame.width
    and frame.y <= box.y
    and box.y + box.height <= frame.y + frame.height
}

pub fn expect_apart(boxes: [BoundingBox]) {
  for count, box in boxes {
    expect boxes[..count].filter(other => other.overlaps(box)) == []
  }
}
