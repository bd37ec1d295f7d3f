// A rest in the pen, for a hen of the flock.
import json
import ../helpers/birds { standing }
import ../helpers/games {
  all_six_have_laid, bird_of, button_is_sore_after_laying, morning_after, olive_after_losses,
  pass_time, pepper_rests_from_marigold, stage_contest,
}
import ../helpers/saves { Save, flock_of }
import ./bird { Bird, full_bath }
import ./game { Game, bedtime, read_saved }
import ./geometry { Point }
import ./hens { Hen }
import ./yard

const noon = 360

// Olive has slept in the hutch after losing three squabbles, and has now lost a stare-down.
fn olive_rests_on_day_3() -> Game {
  var game = olive_after_losses(3)
  game.put_in_pen(:olive)
  game = morning_after(game)
  expect (game.day, bird_of(game, :olive).patches) == (3, 3)
  stage_contest(edit game, :duchess, :olive)
  expect game.diary.last()?.happening is :met(it) and it.encounter.manner == :stare_down
  game
}

test "a night in the hutch heals every patch, after a day with no squabble lost" {
  var game = morning_after(olive_rests_on_day_3())
  expect bird_of(game, :olive).patches == 0 and game.bird_in_pen()?.hen == :olive
  game.open_gate()
  game.finish_day()
  expect game.day == 4 and game.basket().has(:olive)
}

test "a hen who's let back before night heals just one patch" {
  var game = olive_rests_on_day_3()
  pass_time(edit game, noon)
  game.open_gate()
  game = morning_after(game)
  expect (game.day, bird_of(game, :olive).patches) == (4, 2)
}

test "a hen goes from the coop to the pen at once, and stays there without laying" {
  var game = Game(each(0..5))
  game.put_in_pen(:ruby)
  expect yard.pen.has(bird_of(game, :ruby).at) and not bird_of(game, :ruby).is_indoors()
  game.finish_day()
  expect game.basket().size == 5 and game.flock().size == 6 and not game.is_basket_full()
  expect bird_of(game, :ruby).at == yard.hutch_door and bird_of(game, :ruby).is_indoors()
  game.begin_next_day()
  expect bird_of(game, :ruby).status == :resting and game.birds.size == 6
}

test "the others wake in the order that they roosted without her" {
  var game = Game(1)
  game.put_in_pen(:marigold)
  game = morning_after(game)
  expect game.hens_in_run().sorted_by(hen => bird_of(game, hen).errand.minutes)
    == [:duchess, :pepper, :ruby, :juniper, :button]
}

test "her egg stays hers, but the newcomer comes only if she's let back" {
  var game = all_six_have_laid()
  game.put_in_pen(:ruby)
  pass_time(edit game, bedtime - 10)
  is_let_back = each(false, true)
  if is_let_back { game.open_gate() }
  game.finish_day()
  expect game.basket().size == 6 and game.eggs.total_of(:ruby) == 1
  expect bird_of(game, :ruby).at == if is_let_back { yard.coop_door } else { yard.hutch_door }
  game.begin_next_day()
  expect (game.bird(:olive)?.status == :newcomer) == is_let_back
}

test "a quarrel with a resting hen keeps nobody off the nest, but counts at nightfall" {
  var game = pepper_rests_from_marigold(Point(200, 300))
  is_let_back = each(false, true)
  if is_let_back { game.open_gate() }
  pass_time(edit game, 610)
  expect (bird_of(game, :marigold).errand.purpose == :lay) == not is_let_back
  expect game.quarrelers() == [:marigold, :pepper]
}

test "at the fence they have a stare-down, which is on the record and hurts neither" {
  var game = pepper_rests_from_marigold(Point(780, 430))
  game.pass_minute()
  latest = game.society.results.encounters.last() else panic("the flock has a history")
  expect latest.is_between(:marigold, :pepper) and latest.manner == :stare_down and latest.day == 1
  expect [Hen.marigold, :pepper].map(hen => bird_of(game, hen)).map(it => (it.patches, it.ruffle))
    == [(1, 0), (0, 0)]
}

test "a resting hen watches a squabble in the run" {
  var save = Save(Game(1))
  save.make_strangers(:duchess, :button)
  for hen in [Hen.duchess, :button] { save.put(standing(hen, Point(300, 400), is_content: true)) }

  var game = save.game()
  game.put_in_pen(:ruby)
  game.pass_minute()
  expect game.society.memory_of(:ruby).known.has_beaten(:duchess, :button)
}

test "her meal, bath and feathers stay as they were, until a new day" {
  var save = Save(Game(1))
  save.put(Bird { ..standing(:juniper, Point(300, 400), is_content: true), eaten: 40, ruffle: 60 })

  var game = save.game()
  game.put_in_pen(:juniper)
  pass_time(edit game, 120)
  is_let_back = each(false, true)
  if is_let_back { game.open_gate() } else { game = morning_after(game) }
  juniper = bird_of(game, :juniper)
  expect (juniper.eaten, juniper.bathed, juniper.ruffle)
    == if is_let_back { (40, full_bath, 60) } else { (0, 0, 0) }
}

test "a hen who's taken off the nest drops that egg, and lays one when she's back" {
  var game = Game(1)
  while not (bird_of(game, :duchess).errand.purpose == :lay
      and bird_of(game, :duchess).errand.minutes == 1) {
    game.pass_minute()
  }

  game.put_in_pen(:duchess)
  pass_time(edit game, game.minute + 60)
  expect not game.basket().has(:duchess)
  game.open_gate()
  game.finish_day()
  expect game.eggs.total_of(:duchess) == 1
}

test "nobody goes in once the gate has shut, and a hen who hasn't come never does" {
  var game = Game(1)
  (minute, hen, goes_in) =
    each((bedtime - 1, Hen.ruby, true), (bedtime, Hen.ruby, false), (0, Hen.olive, false))
  pass_time(edit game, minute)
  game.put_in_pen(hen)
  expect (game.bird_in_pen() is not none) == goes_in
}

test "a sore hen can't go in until the newcomer has moved in" {
  var game = morning_after(button_is_sore_after_laying())
  game.put_in_pen(:button)
  expect game.birds.filter(it => it.is_in_pen()).map(it => (it.hen, it.status))
    == [(:olive, :newcomer)]
  game.open_gate()
  game.put_in_pen(:button)
  expect game.bird_in_pen()?.hen == :button and bird_of(game, :button).patches == 2
}

// A slow model of the patches and the pen, from the owner's words.
data Model { patches: List<Int>, losers_today: List<Hen> = [], in_pen: Hen? = none }

fn Model.follow_a_minute(edit self, edit game: Game) {
  if game.is_night() {
    for hen in Hen.all {
      if @losers_today.has(hen) or @patches[Int(hen)] == 0 { continue }
      @patches[Int(hen)] -= if @in_pen == hen { @patches[Int(hen)] } else { 1 }
    }

    @losers_today.clear()
    game.begin_next_day()
  }

  entries = game.diary.size
  game.pass_minute()
  for entry in game.diary[entries..] {
    if entry.happening is :laid(hen) { expect @patches[Int(hen)] < 2 and @in_pen != hen }
    if entry.happening is :met(it) and it.encounter.manner == :squabble {
      expect @in_pen != it.encounter.winner and @in_pen != it.encounter.loser
      @losers_today.push(it.encounter.loser)
      if @patches[Int(it.encounter.loser)] < 4 { @patches[Int(it.encounter.loser)] += 1 }
    }
  }
}

// Each turn, the keeper puts a hen in or opens the gate, and then waits for up to half a day.
test "whoever goes in and out, twelve hens agree with the model, and every save reads back" (
  seed: u8,
  turns: [(Hen?, u8); 8],
) {
  set_time_limit(120s)
  var game = flock_of(12, seed: seed).game()
  var model = Model { patches: List.filled(12, 0) }
  for (hen, wait) in turns {
    if hen is some(chosen) { game.put_in_pen(chosen) } else { game.open_gate() }
    if game.minute < 750 and (hen is none or model.in_pen is none) { model.in_pen = hen }
    expect read_saved(json.encode(game)) == game
    for _ in 0..Int(wait) + 165 {
      model.follow_a_minute(edit game)
      expect game.birds.map(it => Int(it.patches)) == model.patches
      expect game.bird_in_pen()?.hen == model.in_pen
      if game.bird_in_pen() is some(bird) { expect bird.at.x >= yard.pen.left }
      if game.is_night() { expect game.birds.all(it => it.is_indoors()) }
    }
  }
}
