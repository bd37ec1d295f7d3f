// Scenes with bare patches or a rest in the pen, which the tests of the rules and of the page
// share.
import ./bird { Bird, Errand, full_bath, full_meal }
import ./encounters { Encounter }
import ./game { Game }
import ./geometry { Point }
import ./hens { Hen }
import ./saves { Save, first_night }
import ./society { Society }

// Plays on to the next morning.
pub fn sleep_on(edit game: Game) {
  game.finish_day()
  game.begin_next_day()
}

pub fn pass_time(edit game: Game, until: Int) {
  while game.minute < until { game.pass_minute() }
}

// She's fed and bathed, and stands here for a few minutes.
pub fn content_at(hen: Hen, at: Point) -> Bird {
  errand = Errand { purpose: :scratch, to: at, minutes: 9 }
  Bird { hen, at, errand, eaten: full_meal, bathed: full_bath }
}

// Has these two meet as strangers while the others are in the coop, so that no feud comes of it.
// The winner must be so much the stronger that luck can't upset it.
pub fn stage_contest(edit game: Game, winner: Hen, loser: Hen) {
  var save = Save(game)
  save.set_results(save.society.results.encounters.filter(it => not it.is_between(winner, loser)))
  for edit bird in save.birds {
    if bird.hen == winner or bird.hen == loser {
      bird.at = bird.bounds().nearest_to(Point(820, 400))
      bird.errand = Errand { purpose: :scratch, to: bird.at, minutes: 9 }
    } else {
      (bird.at, bird.errand) =
        (bird.door(), Errand { purpose: :sleep, to: bird.door(), minutes: 9 })
    }
  }

  game = save.game()
  game.pass_minute()
  expect game.society.results.has_beaten(winner, loser)
}

// On day 2 Olive has moved in to a yard with enough for seven, and has beaten Juniper. She knows
// her place among the rest, so any other squabble has to be staged.
pub fn olive_moves_in() -> Game {
  var game = first_night()
  game.begin_next_day()
  game.open_gate()
  _ = game.place(:dish, Point(770, 600))
  _ = game.place(:bath, Point(60, 240))
  _ = game.place(:perch, Point(300, 420))
  var save = Save(game)
  save.set_society(Society.settled(Hen.all[..7]))
  game = save.game()
  stage_contest(edit game, :olive, :juniper)
  game
}

pub fn olive_after_losses(count: Int) -> Game {
  var game = olive_moves_in()
  for winner in [Hen.duchess, :marigold, :ruby, :duchess, :marigold][..count] {
    stage_contest(edit game, winner, :olive)
  }

  game
}

pub fn all_six_have_laid() -> Game {
  var game = Game(1)
  while not game.is_basket_full() { game.pass_minute() }

  game
}

// All six have laid on day 1, and then Button has lost two squabbles.
pub fn button_is_sore_after_laying() -> Game {
  var game = all_six_have_laid()
  for winner in [Hen.duchess, :marigold] { stage_contest(edit game, winner, :button) }

  game
}

// Pepper, who's at odds with Marigold, has just been put in the pen. Marigold has one patch and all
// that she needs, and is the only one who hasn't laid.
pub fn pepper_rests_from_marigold(marigold_at: Point) -> Game {
  var save = Save { ..Save(Game(1)), minute: 600 }
  seen = Encounter { winner: :ruby, loser: :marigold, day: 1, witnesses: [:pepper] }
  save.society.memories[Int(Hen.pepper)].known.encounters.push(seen)
  for hen in Hen.all[..6] {
    save.birds[Int(hen)] = content_at(hen, Point(100.0 + F64(Int(hen)) * 40.0, 600))
    if hen != :marigold { save.add_egg(hen, 1) }
  }

  save.birds[Int(Hen.marigold)] = Bird { ..content_at(:marigold, marigold_at), patches: 1 }
  var game = save.game()
  game.put_in_pen(:pepper)
  game
}
