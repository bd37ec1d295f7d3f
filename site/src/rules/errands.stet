// How a hen chooses what to do next.
import random { Rng }
import ./bird { Bird, Errand, full_bath, full_meal }
import ./game { Game }
import ./geometry { Area, Point }
import ./hens { Hen }
import ./yard { Fixture, Kind }

pub fn choose(bird: Bird, game: Game, edit rng: Rng) -> Errand {
  if bird.is_in_pen() { return pace_the_fence(bird, game, edit rng) }
  if errand_for_need(bird, game) is some(errand) { return errand }
  if bird.needs().first() is some(need) { return queue_for(need.met_by, bird, game, edit rng) }

  if not bird.is_sore()
      and not game.eggs.has_laid(bird.hen, game.day)
      and not game.has_rival_in_run(bird.hen) {
    return Errand { purpose: :lay, to: yard.coop_door, minutes: 18 }
  }

  Errand {
    purpose: :scratch,
    to: where_to_stroll(bird, game, edit rng),
    minutes: rng.between(15, 40),
  }
}

// She hangs about near what she needs, to be there when it comes free.
fn queue_for(kind: Kind, bird: Bird, game: Game, edit rng: Rng) -> Errand {
  wanted = game.yard.all_of(kind).min_by(it => bird.at.distance_to(it.at).to_int_clamped())
  place_in_line = (wanted?.at else bird.at).along(bird.at, 110)
  spot = roomy_spot(bird.at.step_toward(place_in_line, 70), 35, game, edit rng)
  Errand { purpose: :wait, to: spot, minutes: 5 }
}

// If she has a score to settle, she seeks out a hen in the run, and one in the pen only now and
// then.
fn where_to_stroll(bird: Bird, game: Game, edit rng: Rng) -> Point {
  if nearest_rival(bird, game) is some(rival) and (not rival.is_in_pen() or rng.chance(0.4)) {
    return spot_near(rival.at, 60, yard.run, edit rng)
  }

  roomy_spot(bird.at.step_toward(yard.run.center(), 130), 240, game, edit rng)
}

// A hen in the pen doesn't eat, bathe, preen or lay until the gate is opened.
fn pace_the_fence(bird: Bird, game: Game, edit rng: Rng) -> Errand {
  focus = nearest_rival(bird, game)?.at else bird.at
  Errand { purpose: :wait, to: spot_near(focus, 70, yard.pen, edit rng), minutes: 10 }
}

fn nearest_rival(bird: Bird, game: Game) -> Bird? {
  memory = game.society.memory_of(bird.hen)
  rivals = game.birds.filter(
    other => other.hen != bird.hen and memory.opinion_of(other.hen).is_score_to_settle()
  )
  rivals.min_by(rival => (rival.is_in_pen(), bird.at.distance_to(rival.at).to_int_clamped()))
}

fn errand_for_need(bird: Bird, game: Game) -> Errand? {
  if bird.has_need(:calm) and best_fixture(:perch, bird, game) is some(perch) {
    return Errand { purpose: :preen, to: perch.at, minutes: bird.ruffle, fixture: perch.id }
  }

  if bird.has_need(:food) and best_fixture(:dish, bird, game) is some(dish) {
    return Errand { purpose: :eat, to: dish.at, minutes: full_meal - bird.eaten, fixture: dish.id }
  }

  if bird.has_need(:bath) and best_fixture(:bath, bird, game) is some(bath) {
    return Errand {
      purpose: :bathe,
      to: bath.at,
      minutes: full_bath - bird.bathed,
      fixture: bath.id,
    }
  }

  none
}

// The least crowded of those that she dares to use, and then the nearest.
fn best_fixture(kind: Kind, bird: Bird, game: Game) -> Fixture? {
  open = game.yard.all_of(kind).filter(fixture => dares_to_use(fixture, bird, game))
  open.min_by(it => (competitors(it, bird, game).size, bird.at.distance_to(it.at).to_int_clamped()))
}

// A perch belongs to whoever makes for it first. Anywhere else, she keeps clear of her betters.
fn dares_to_use(fixture: Fixture, bird: Bird, game: Game) -> Bool {
  others = competitors(fixture, bird, game)
  if fixture.kind == :perch { return others.is_empty() }
  not others.any(
    other => other.has_arrived() and game.society.stance(bird.hen, other.hen) == :yields
  )
}

// The other hens who are at this fixture or one of its rivals, or on their way.
fn competitors(fixture: Fixture, bird: Bird, game: Game) -> List<Bird> {
  game.birds.filter(other => {
    theirs = game.fixture_of(other) else return false
    other.hen != bird.hen and (theirs.id == fixture.id or game.yard.are_rivals(fixture, theirs))
  })
}

// The emptiest of a few places near `center`, so that hens seldom stand on each other.
fn roomy_spot(center: Point, reach: Int, game: Game, edit rng: Rng) -> Point {
  taken = game.birds.map(bird => bird.errand.to) + game.yard.fixtures.map(fixture => fixture.at)
  var best = spot_near(center, reach, yard.run, edit rng)
  for _ in 0..3 {
    spot = spot_near(center, reach, yard.run, edit rng)
    if room_at(spot, taken) > room_at(best, taken) { best = spot }
  }

  best
}

fn spot_near(center: Point, reach: Int, area: Area, edit rng: Rng) -> Point {
  area.nearest_to(center + Point(F64(rng.between(-reach, reach)), F64(rng.between(-reach, reach))))
}

const ample_room = 80.0

fn room_at(spot: Point, taken: [Point]) -> F64 {
  var room = ample_room
  for point in taken { room = min(room, spot.distance_to(point)) }

  room
}

// The same hens stand in the same yard, and this one has the same memory. The record, the diary and
// the other hens' memories may differ in any way.
pub spec fn look_alike_to(hen: Hen, one: Game, another: Game) -> Bool {
  identical(one.birds, another.birds)
    and identical(one.yard, another.yard)
    and identical(one.society.memory_of(hen), another.society.memory_of(hen))
}

// Nothing that happened behind her back decides where she eats, bathes or preens.
pub proof fn gives_way_by_memory_alone(bird: Bird, one: Game, another: Game) {
  require look_alike_to(bird.hen, one, another)
  claim identical(errand_for_need(bird, one), errand_for_need(bird, another))

  prove every fixture: Fixture {
    dares_to_use(fixture, bird, one) == dares_to_use(fixture, bird, another)
  }

  prove every kind: Kind {
    identical(best_fixture(kind, bird, one), best_fixture(kind, bird, another))
  }
}

// What she didn't see can keep her from laying, but never decides where else she goes, or to whom.
pub proof fn chooses_without_hearsay(bird: Bird, one: Game, another: Game, rng: Rng) {
  require look_alike_to(bird.hen, one, another)

  spec here = choice(bird, one, rng)
  spec there = choice(bird, another, rng)
  claim identical(here, there) or here.purpose == :lay or there.purpose == :lay
  claim identical(here, there)
    or one.eggs.has_laid(bird.hen, one.day) != another.eggs.has_laid(bird.hen, another.day)
    or one.has_rival_in_run(bird.hen) != another.has_rival_in_run(bird.hen)

  gives_way_by_memory_alone(bird, one, another)
  prove identical(nearest_rival(bird, one), nearest_rival(bird, another))
}

// A claim can't call `choose` itself, since that edits its argument.
fn choice(bird: Bird, game: Game, rng: Rng) -> Errand {
  var own_rng = copy rng
  choose(bird, game, edit own_rng)
}
