// How a hen chooses what to do next.
import random { Rng }
import ./bird { Bird, Errand, full_bath, full_meal }
import ./game { Game }
import ./geometry { Area, Point }
import ./yard { Fixture, Kind }

pub fn choose(bird: Bird, game: Game, edit rng: Rng) -> Errand {
  if errand_for_need(bird, game) is some(errand) { return errand }
  if not bird.needs().is_empty() {
    return Errand { purpose: :wait, to: roomy_spot(bird, game, 45, edit rng), minutes: 6 }
  }

  if not game.eggs.has_laid(bird.hen, game.day) {
    return Errand { purpose: :lay, to: yard.coop_door, minutes: 18 }
  }

  Errand {
    purpose: :scratch,
    to: roomy_spot(bird, game, 220, edit rng),
    minutes: rng.between(15, 40),
  }
}

fn errand_for_need(bird: Bird, game: Game) -> Errand? {
  if bird.has_need(:calm) and best_fixture(:perch, bird, game) is some(perch) {
    return Errand { purpose: :preen, to: perch.at, minutes: bird.ruffle, fixture: perch.id }
  }

  if bird.has_need(:food) and best_fixture(:dish, bird, game) is some(dish) {
    return Errand { purpose: :eat, to: dish.at, minutes: full_meal - bird.eaten, fixture: dish.id }
  }

  if bird.has_need(:bath) and best_fixture(:bath, bird, game) is some(bath) {
    return Errand {
      purpose: :bathe,
      to: bath.at,
      minutes: full_bath - bird.bathed,
      fixture: bath.id,
    }
  }

  none
}

// The least crowded of those that she dares to use, and then the nearest.
fn best_fixture(kind: Kind, bird: Bird, game: Game) -> Fixture? {
  open = game.yard.all_of(kind).filter(fixture => dares_to_use(fixture, bird, game))
  open.min_by(it => (competitors(it, bird, game).size, bird.at.distance_to(it.at).to_int_clamped()))
}

// A perch belongs to whoever makes for it first. Anywhere else, she keeps clear of her betters.
fn dares_to_use(fixture: Fixture, bird: Bird, game: Game) -> Bool {
  others = competitors(fixture, bird, game)
  if fixture.kind == :perch { return others.is_empty() }
  not others.any(
    other => other.has_arrived() and game.society.stance(bird.hen, other.hen) == :yields
  )
}

// The other hens who are at this fixture or one of its rivals, or on their way.
fn competitors(fixture: Fixture, bird: Bird, game: Game) -> List<Bird> {
  game.birds.filter(other => {
    theirs = game.fixture_of(other) else return false
    other.hen != bird.hen and (theirs.id == fixture.id or game.yard.are_rivals(fixture, theirs))
  })
}

// The emptiest of a few places within `reach` of her, so that hens seldom stand on each other.
fn roomy_spot(bird: Bird, game: Game, reach: Int, edit rng: Rng) -> Point {
  taken = game.birds.filter(other => other.hen != bird.hen).map(other => other.errand.to)
    + game.yard.fixtures.map(fixture => fixture.at)
  var best = spot_near(bird.at, reach, yard.run, edit rng)
  for _ in 0..3 {
    spot = spot_near(bird.at, reach, yard.run, edit rng)
    if room_at(spot, taken) > room_at(best, taken) { best = spot }
  }

  best
}

fn spot_near(center: Point, reach: Int, area: Area, edit rng: Rng) -> Point {
  area.nearest_to(center + Point(F64(rng.between(-reach, reach)), F64(rng.between(-reach, reach))))
}

const ample_room = 80.0

fn room_at(spot: Point, taken: [Point]) -> F64 {
  var room = ample_room
  for point in taken { room = min(room, spot.distance_to(point)) }

  room
}
