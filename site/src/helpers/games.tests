// Helpers that make a Game, or play one on.
import ../rules/bird { Bird, Errand }
import ../rules/game { Game }
import ../rules/geometry { Point }
import ../rules/hens { Hen }
import ../rules/society { Society }
import ../rules/yard { Kind, Yard }
import ./birds { standing }
import ./results { pepper_wants_a_rematch }
import ./saves { Save, flock_of }

pub fn bird_of(game: Game, hen: Hen) -> Bird { game.bird(hen) else panic("she hasn't come yet") }

pub fn morning_after(take game: Game) -> Game {
  game.finish_day()
  game.begin_next_day()
  game
}

pub fn pass_time(edit game: Game, until: Int) {
  while game.minute < until { game.pass_minute() }
}

pub fn first_night() -> Game {
  var game = Game(1)
  game.finish_day()
  game
}

// Olive is in the pen, and nobody has laid yet today.
pub fn second_morning() -> Game { morning_after(Game(1)) }

pub fn game_with_no_bath() -> Game {
  var game = Game(1)
  game.put_away(game.yard.all_of(:bath)[0].id)
  game
}

// Has these two meet as strangers while the others are in the coop, so that no feud comes of it.
// The winner must be so much the stronger that luck can't upset it.
pub fn stage_contest(edit game: Game, winner: Hen, loser: Hen) {
  var save = Save(game)
  save.set_results(save.society.results.encounters.filter(it => not it.is_between(winner, loser)))
  for edit bird in save.birds {
    if bird.hen == winner or bird.hen == loser {
      bird.at = bird.bounds().nearest_to(Point(820, 400))
      bird.errand = Errand { purpose: :scratch, to: bird.at, minutes: 9 }
    } else {
      (bird.at, bird.errand) =
        (bird.door(), Errand { purpose: :sleep, to: bird.door(), minutes: 9 })
    }
  }

  game = save.game()
  game.pass_minute()
  expect game.society.results.has_beaten(winner, loser)
}

// On day 2 Olive has moved in to a yard with enough for seven, and has beaten Juniper. She knows
// her place among the rest, so any other squabble has to be staged.
pub fn olive_moves_in() -> Game {
  var game = second_morning()
  game.open_gate()
  _ = game.place(:dish, Point(770, 600))
  _ = game.place(:bath, Point(60, 240))
  _ = game.place(:perch, Point(300, 420))
  var save = Save(game)
  save.set_society(Society.settled(Hen.all[..7]))
  game = save.game()
  stage_contest(edit game, :olive, :juniper)
  game
}

pub fn olive_after_losses(count: Int) -> Game {
  var game = olive_moves_in()
  for winner in [Hen.duchess, :marigold, :ruby, :duchess, :marigold][..count] {
    stage_contest(edit game, winner, :olive)
  }

  game
}

pub fn all_six_have_laid() -> Game {
  var game = Game(1)
  while not game.is_basket_full() { game.pass_minute() }

  game
}

// All six have laid on day 1, and then Button has lost two squabbles.
pub fn button_is_sore_after_laying() -> Game {
  var game = all_six_have_laid()
  for winner in [Hen.duchess, :marigold] { stage_contest(edit game, winner, :button) }

  game
}

// Pepper, who's at odds with Marigold, has just been put in the pen. Marigold has one patch and all
// that she needs, and is the only one who hasn't laid.
pub fn pepper_rests_from_marigold(marigold_at: Point) -> Game {
  var save = Save { ..flock_of(6, pepper_wants_a_rematch()), minute: 600 }
  for hen in Hen.all[..6] {
    save.put(standing(hen, Point(100.0 + F64(Int(hen)) * 40.0, 600), is_content: true))
    if hen != :marigold { save.add_egg(hen, 1) }
  }

  save.put(Bird { ..standing(:marigold, marigold_at, is_content: true), patches: 1 })

  var game = save.game()
  game.put_in_pen(:pepper)
  game
}

// Olive has just run into Duchess. Marigold is in plain view, Pepper is behind a screen, and the
// rest are still in the coop.
pub fn olive_meets_duchess() -> Game {
  var save = flock_of(7, asleep_for: 60)
  for (hen, at) in [
    (Hen.duchess, Point(300, 400)),
    (Hen.olive, Point(400, 400)),
    (Hen.marigold, Point(60, 600)),
    (Hen.pepper, Point(750, 400)),
  ] {
    save.put(standing(hen, at))
  }

  var game = save.game()
  _ = game.place(:screen, Point(600, 400))
  game.pass_minute()
  game
}

// A well-screened layout, in the order that a keeper would fill it.
const good_layout: List<(Kind, Point)> = [
  (:dish, Point(60, 240)), (:dish, Point(770, 240)), (:dish, Point(770, 600)),
  (:dish, Point(400, 240)), (:bath, Point(60, 600)), (:bath, Point(500, 600)),
  (:bath, Point(380, 600)), (:perch, Point(420, 420)), (:perch, Point(220, 420)),
  (:perch, Point(620, 420)), (:screen, Point(630, 560)), (:screen, Point(450, 560)),
  (:screen, Point(250, 320)), (:screen, Point(570, 320)),
]

// Arranges all that the shed has, and opens the gate once the hen in the pen has at most one rival.
pub fn keep_with_care(edit game: Game) {
  game.yard = Yard()
  for (kind, at) in good_layout { _ = game.place(kind, at) }
  if game.bird_in_pen() is some(bird) and game.rivals_of(bird.hen).size <= 1 { game.open_gate() }
}
