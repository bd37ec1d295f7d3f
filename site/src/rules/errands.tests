import ../helpers/results { usual_society }
import ../helpers/saves { Save, flock_of }
import ./encounters { Encounter }
import ./society { Occasion, Society }
import ./yard { Yard }

// Olive, a stranger to Button, is at the only dish, and Button is hungry. The rest are in the coop.
fn olive_at_the_dish(society: Society) -> Game {
  var save = Save { ..flock_of(7, society, asleep_for: 200), yard: Yard() }
  at = Point(600, 400)
  errand = Errand { purpose: :eat, to: at, minutes: 100, fixture: save.yard.place(:dish, at) }
  save.birds[Int(Hen.olive)] = Bird { hen: :olive, at, errand }
  save.birds[Int(Hen.button)] = Bird.asleep(:button, 0)
  save.game()
}

fn after_olive_beats_juniper(onlookers: List<Hen>) -> Society {
  var society = usual_society()
  expect society.meet(:olive, :juniper, Occasion { onlookers })?.winner == :olive
  society
}

test "a hen keeps clear of a stranger who beat her better, but only if she saw it" {
  onlooker = each(Hen.button, Hen.ruby)
  var game = olive_at_the_dish(after_olive_beats_juniper([onlooker]))
  game.pass_minute()
  expect game.bird(:button)?.errand.purpose == if onlooker == :button { :wait } else { :eat }
}

test "a win that she didn't see changes nothing that she does, minute by minute" {
  var with_win = olive_at_the_dish(after_olive_beats_juniper([:ruby]))
  var without = olive_at_the_dish(usual_society())
  for _ in 0..150 {
    with_win.pass_minute()
    without.pass_minute()
    expect with_win.bird(:button) == without.bird(:button)
  }

  expect with_win.squabbles == 1
}

// Pepper saw Ruby beat Marigold, so she wants a rematch with Marigold once she has beaten Ruby.
fn marigold_at_leisure(has_pepper_beaten_ruby: Bool) -> Game {
  var save = Save(Game(1))
  save.set_results(
    save.society.results.encounters.filter(
      it => has_pepper_beaten_ruby or not it.is_between(:pepper, :ruby)
    )
  )
  seen = Encounter { winner: :ruby, loser: :marigold, witnesses: [:pepper] }
  save.society.memories[Int(Hen.pepper)].known.encounters.push(seen)
  save.birds[Int(Hen.marigold)] = at_leisure(:marigold, Point(700, 550))
  save.add_egg(:marigold, 1)
  save.game()
}

fn at_leisure(hen: Hen, at: Point) -> Bird {
  Bird {
    hen,
    at,
    errand: Errand { purpose: :scratch, to: at },
    eaten: full_meal,
    bathed: full_bath,
  }
}

test "a hen doesn't go looking for a fight because of a squabble that she didn't see" {
  var with_win = marigold_at_leisure(true), without = marigold_at_leisure(false)
  expect with_win.rivals_of(:marigold) == [:pepper] and without.rivals_of(:marigold).is_empty()
  with_win.pass_minute()
  without.pass_minute()
  expect with_win.bird(:marigold)?.errand == without.bird(:marigold)?.errand
}
