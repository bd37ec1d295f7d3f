import ../helpers/birds { standing }
import ../helpers/results { pepper_wants_a_rematch, usual_society }
import ../helpers/saves { Save, flock_of }
import ./society { Occasion, Society }
import ./yard { Yard }

// Olive, a stranger to Button, is at the only dish, and Button is hungry. The rest are in the coop.
fn olive_at_the_dish(society: Society) -> Game {
  var save = Save { ..flock_of(7, society, asleep_for: 200), yard: Yard() }
  at = Point(600, 400)
  dish = save.yard.place(:dish, at)
  save.put(standing(:olive, at, :eat, minutes: 100, fixture: dish))
  save.put(Bird.asleep(:button, 0))
  save.game()
}

fn after_olive_beats_juniper(onlookers: List<Hen>) -> Society {
  var society = usual_society()
  expect society.meet(:olive, :juniper, Occasion { onlookers })?.winner == :olive
  society
}

test "a hen keeps clear of a stranger who beat her better, but only if she saw it" {
  onlooker = each(Hen.button, Hen.ruby)
  var game = olive_at_the_dish(after_olive_beats_juniper([onlooker]))
  game.pass_minute()
  expect game.bird(:button)?.errand.purpose == if onlooker == :button { :wait } else { :eat }
}

test "a win that she didn't see changes nothing that she does, minute by minute" {
  var with_win = olive_at_the_dish(after_olive_beats_juniper([:ruby]))
  var without = olive_at_the_dish(usual_society())
  for _ in 0..150 {
    with_win.pass_minute()
    without.pass_minute()
    expect with_win.bird(:button) == without.bird(:button)
  }

  expect with_win.squabbles == 1
}

// Marigold has laid, and is about to choose where to stroll.
fn marigold_at_leisure(take save: Save) -> Game {
  save.put(standing(:marigold, Point(700, 550), minutes: 0, is_content: true))
  save.add_egg(:marigold, 1)
  save.game()
}

test "a hen doesn't go looking for a fight because of a squabble that she didn't see" {
  var save = flock_of(6, pepper_wants_a_rematch(), asleep_for: 9)
  var with_win = marigold_at_leisure(save)

  // Without her own win over Ruby, what Pepper saw gives her no ideas.
  save.make_strangers(:pepper, :ruby)
  var without = marigold_at_leisure(save)
  expect with_win.rivals_of(:marigold) == [:pepper] and without.rivals_of(:marigold).is_empty()
  with_win.pass_minute()
  without.pass_minute()
  expect with_win.bird(:marigold)?.errand == without.bird(:marigold)?.errand
}
