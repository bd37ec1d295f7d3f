import ../helpers/games {
  bird_of, game_with_no_bath, keep_with_care, morning_after, second_morning,
}
import ../helpers/saves { Save, flock_of }
import ./bird { full_bath, full_meal }

test "six hens are easy to keep" {
  var game = Game(each(0..20))
  game.finish_day()
  expect game.is_basket_full() and game.basket().size == 6
}

test "the top hen is the first to finish her meal" {
  var game = Game(each(0..5))
  while game.birds.all(bird => bird.has_need(:food)) { game.pass_minute() }
  expect game.birds.filter(bird => not bird.has_need(:food)).map(bird => bird.hen) == [:duchess]
}

test "nobody lays without a dust bath" {
  var game = game_with_no_bath()
  game.finish_day()
  expect game.basket().is_empty() and game.birds.all(bird => bird.needs() == [:bath])
}

test "a hen stops eating when her dish is taken away" {
  var game = Game(1)
  while bird_of(game, :duchess).eaten < 10 { game.pass_minute() }
  for dish in game.yard.all_of(:dish) { game.put_away(dish.id) }
  game.finish_day()
  expect bird_of(game, :duchess).eaten == 10
}

test "a hen can't go on eating where her dish used to be" {
  var game = Game(1)
  while bird_of(game, :duchess).eaten < 10 { game.pass_minute() }
  for dish in game.yard.all_of(:dish) { game.move(dish.id, Point(780, 600)) }
  for _ in 0..30 { game.pass_minute() }
  expect bird_of(game, :duchess).eaten == 10
}

test "morning comes only after night, and brings an empty basket" {
  var game = Game(1)
  game.finish_day()
  game.begin_next_day()
  game.begin_next_day()
  expect game.day == 2 and game.basket().is_empty() and game.eggs.laid.size == 6
}

test "the shed gives out only what it has" {
  var game = Game(1)
  screen = game.place(:screen, Point(300, 300)) else panic("the shed starts with a screen")
  expect game.place(:screen, Point(400, 300)) is none
  game.put_away(screen)
  expect game.spare(:screen) == 1
}

// The fence is no cure for a feud, so this leaves out rematches.
fn squabbles_of_strangers(game: Game) -> Int {
  game.diary.count(entry => {
    :met(meeting) = entry.happening else return false
    meeting.cause == :first_meeting and meeting.encounter.manner == :squabble
  })
}

test "a full basket brings one newcomer, who waits in the pen and doesn't lay there" {
  expect second_morning().bird(:olive)?.status == :newcomer
  game = morning_after(second_morning())
  expect game.bird(:olive)?.status == :newcomer
    and game.birds.size == 7
    and game.eggs.total_of(:olive) == 0
}

test "a basket that isn't full brings nobody" {
  expect morning_after(game_with_no_bath()).bird_in_pen() is none
}

test "a day of bathing beside the fence saves squabbles" {
  var hasty = morning_after(Game(each(0..10)))
  hasty.move(hasty.yard.all_of(:bath)[0].id, Point(770, 450))
  var patient = morning_after(hasty)
  hasty.open_gate()
  hasty.finish_day()
  patient.open_gate()
  patient.finish_day()
  expect squabbles_of_strangers(patient) < squabbles_of_strangers(hasty)
  expect not hasty.is_basket_full()
}

test "the gate stays shut after bedtime" {
  var game = second_morning()
  while game.minute < bedtime { game.pass_minute() }
  game.open_gate()
  expect game.bird(:olive)?.status == :newcomer
}

test "a careful keeper gets a perfect dozen within a month" {
  var game = Game(each(0..4))
  while not (game.is_night() and game.is_perfect_dozen()) {
    expect game.day < 30
    game.begin_next_day()
    keep_with_care(edit game)
    game.finish_day()
  }
}

test "the yard as it was found can't keep eight hens" {
  var game = Game(each(0..3))
  for _ in 0..15 {
    game.open_gate()
    game = morning_after(game)
  }

  expect 7 <= game.birds.size <= 8
}

test "a hen who wants for nothing still won't lay while she's at odds with a flockmate" {
  var save = Save(second_morning())
  (save.bird(:duchess).eaten, save.bird(:duchess).bathed) = (full_meal, full_bath)
  var game = save.game()
  is_gate_opened = each(false, true)
  if is_gate_opened { game.open_gate() }
  game.pass_minute()
  expect (bird_of(game, :duchess).errand.purpose == :lay) == not is_gate_opened
}

type Step =
  | place(Kind, u8, u8)
  | move(u8, u8, u8)
  | put_away(u8)
  | open_gate
  | put_in_pen(Hen)
  | wait(u8)

fn spot(x: u8, y: u8) -> Point { Point(50.0 + F64(x) * 3.0, 235.0 + F64(y) * 1.5) }

test "whatever the keeper does, hens learn only by being there, and lay once a day" (
  seed: u8,
  steps: [Step; 12],
) {
  set_time_limit(120s)
  var save = flock_of(8, seed: seed)
  save.birds.push(Bird.newcomer(:pearl))
  var game = save.game()
  for step in steps {
    match step {
      :place(kind, x, y) => _ = game.place(kind, spot(x, y))
      :move(id, x, y) => game.move(id % 8, spot(x, y))
      :put_away(id) => game.put_away(id % 8)
      :open_gate => game.open_gate()
      :put_in_pen(hen) => game.put_in_pen(hen)
      :wait(minutes) => for _ in 0..minutes { check_a_minute(edit game) }
    }

    for _ in 0..60 { check_a_minute(edit game) }
  }
}

fn check_a_minute(edit game: Game) {
  game.begin_next_day()
  before = copy game.society
  game.pass_minute()
  expect game.diary.count(entry => entry.happening is :laid(_)) == game.basket().size
  if game.is_night() {
    expect game.birds.all(it => it.is_indoors() and it.errand.purpose == :sleep)
  }

  for it in game.birds {
    expect game.society.memory_of(it.hen) == before.memory_of(it.hen) or was_at_a_meeting(it, game)
  }
}

fn was_at_a_meeting(it: Bird, game: Game) -> Bool {
  game.diary.any(entry => {
    :met(meeting) = entry.happening else return false
    could_see = not it.is_indoors() and game.yard.is_in_sight(it.at, meeting.at)
    entry.minute == game.minute and (meeting.encounter.involves(it.hen) or could_see)
  })
}
