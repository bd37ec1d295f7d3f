import random
import ../helpers/birds { standing }
import ../helpers/games { bird_of }
import ../helpers/saves { Save }

// The first few hens, who are strangers, standing at these points in an empty yard. The rest are in
// the coop.
fn strangers_at(points: [Point]) -> Game {
  var save = Save { ..Save(Game(0)), yard: Yard() }
  save.set_results([])
  for index, at in points { save.put(standing(Hen.all[index], at, minutes: 0)) }

  save.game()
}

fn let_them_meet(edit game: Game) {
  var rng = random.new(0)
  game.hold_meetings(edit rng)
}

// Puts a dish where she stands, and has her eat from it.
fn serve(hen: Hen, edit save: Save) {
  at = copy save.bird(hen).at
  dish = save.yard.place(:dish, at)
  save.put(standing(hen, at, :eat, minutes: 0, fixture: dish))
}

// Duchess and Marigold, who know their places, each eating from her own dish.
fn at_two_dishes() -> Game {
  var save = Save(strangers_at([Point(200, 400), Point(500, 400)]))
  save.set_society(Society.settled([:duchess, :marigold]))
  for hen in [Hen.duchess, :marigold] { serve(hen, edit save) }

  save.game()
}

test "a squabble is seen across the yard, but not from behind a screen or in the coop" {
  points = [Point(300, 400), Point(400, 400), Point(750, 400), Point(60, 600), yard.coop_door]
  var save = Save(strangers_at(points))
  save.bird(:juniper).errand.purpose = :lay
  var game = save.game()
  _ = game.yard.place(:screen, Point(600, 400))
  let_them_meet(edit game)
  expect game.society.results.encounters.map(it => it.witnesses) == [[:ruby]]
  expect game.birds.map(bird => game.society.memory_of(bird.hen).known.encounters.size)
    == [1, 1, 0, 1, 0, 0]
  expect game.birds.map(bird => bird.ruffle) == [30, 60, 0, 0, 0, 0]
}

test "the loser of a squabble gains a patch, up to four, and patches have no say in who wins" {
  var save = Save(strangers_at([Point(300, 400), Point(400, 400)]))
  (before, after) = each((0, 1), (1, 2), (3, 4), (4, 4))
  winners = each(0, 4)
  (save.bird(:duchess).patches, save.bird(:marigold).patches) = (winners, before)
  var game = save.game()
  let_them_meet(edit game)
  expect game.squabbles == 1 and game.society.results.has_beaten(:duchess, :marigold)
  expect game.birds.map(bird => bird.patches) == [winners, after, 0, 0, 0, 0]
}

test "strangers with a screen between them don't meet" {
  var game = strangers_at([Point(300, 400), Point(400, 400)])
  _ = game.yard.place(:screen, Point(350, 400))
  let_them_meet(edit game)
  expect game.diary.is_empty()
}

test "a hen drives a lesser one from a dish in her sight, and nobody is ruffled" {
  var game = at_two_dishes()
  let_them_meet(edit game)
  expect [Hen.duchess, :marigold].map(
    hen => (bird_of(game, hen).errand.purpose, bird_of(game, hen).ruffle)
  ) == [(:eat, 0), (:flee, 0)]
  expect game.birds.all(bird => bird.patches == 0)
}

test "a screen lets them both eat" {
  var game = at_two_dishes()
  _ = game.yard.place(:screen, Point(350, 400))
  let_them_meet(edit game)
  expect [Hen.duchess, :marigold].all(hen => bird_of(game, hen).errand.purpose == :eat)
}

test "hens clash past the very end of a screen only if a red line says so" {
  var save = Save(strangers_at([Point(50, 280), Point(50, 520)]))
  save.set_society(Society.settled([:duchess, :marigold]))
  for hen in each([Hen.duchess, :marigold], [Hen.marigold, :duchess]) { serve(hen, edit save) }
  screen = save.yard.place(:screen, Point(140, 400))
  for _ in 0..3 { save.yard.turn(screen) }
  var game = save.game()
  let_them_meet(edit game)
  expect game.diary.size == game.yard.rivalries().size
}
