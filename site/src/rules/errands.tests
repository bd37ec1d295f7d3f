import ./saves { Save, game_with }
import ./society { Occasion, Society }
import ./yard { Yard }

// Olive, a stranger to Button, is at the only dish, and Button is hungry. The rest are in the coop.
fn olive_at_the_dish(society: Society) -> Game {
  var save = Save {
    ..Save(game_with(Hen.all[..7].map(hen => Bird.asleep(hen, 200)))),
    yard: Yard(),
  }

  save.set_society(society)
  at = Point(600, 400)
  errand = Errand { purpose: :eat, to: at, minutes: 100, fixture: save.yard.place(:dish, at) }
  save.birds[Int(Hen.olive)] = Bird { hen: :olive, at, errand }
  save.birds[Int(Hen.button)] = Bird.asleep(:button, 0)
  save.game()
}

fn after_olive_beats_juniper(onlookers: List<Hen>) -> Society {
  var society = Society.settled(Hen.all[..6])
  expect society.meet(:olive, :juniper, Occasion { onlookers })?.winner == :olive
  society
}

test "a hen keeps clear of a stranger who beat her better, but only if she saw it" {
  onlooker = each(Hen.button, Hen.ruby)
  var game = olive_at_the_dish(after_olive_beats_juniper([onlooker]))
  game.pass_minute()
  expect game.bird(:button)?.errand.purpose == if onlooker == :button { :wait } else { :eat }
}

test "a win that she didn't see changes nothing that she does, minute by minute" {
  var with_win = olive_at_the_dish(after_olive_beats_juniper([:ruby]))
  var without = olive_at_the_dish(Society.settled(Hen.all[..6]))
  for _ in 0..150 {
    with_win.pass_minute()
    without.pass_minute()
    expect with_win.bird(:button) == without.bird(:button)
  }

  expect with_win.squabbles == 1
}
