// Bare patches, from one day to the next.
import ../helpers/games { bird_of, button_is_sore_after_laying, morning_after, olive_after_losses }

test "a hen is sore from her second lost squabble, and has four patches at most" {
  (losses, patches, is_sore) = each((0, 0, false), (1, 1, false), (2, 2, true), (5, 4, true))
  var game = olive_after_losses(losses)
  expect (bird_of(game, :olive).patches, bird_of(game, :olive).is_sore()) == (patches, is_sore)
  if losses == 0 { return }
  game = morning_after(game)
  expect bird_of(game, :olive).patches == patches
}

test "after three losses Olive heals a patch a night, and has no egg before day 5" {
  var game = olive_after_losses(3)
  for (day, patches) in [(3, 3), (4, 2), (5, 1), (6, 0), (7, 0)] {
    game.finish_day()
    expect game.day == 2 or bird_of(game, :olive).needs().is_empty()
    game.begin_next_day()
    expect (game.day, bird_of(game, :olive).patches) == (day, patches)
  }

  expect game.eggs.laid.filter(egg => egg.hen == :olive).map(egg => egg.day) == [5, 6]
}

test "an egg that was laid before she was sore still counts, and brings the newcomer" {
  var game = button_is_sore_after_laying()
  expect bird_of(game, :button).is_sore() and game.basket().has(:button)
  game = morning_after(game)
  expect game.bird(:olive)?.status == :newcomer and bird_of(game, :button).patches == 2
  game.finish_day()
  expect bird_of(game, :button).needs().is_empty() and not game.basket().has(:button)
}
