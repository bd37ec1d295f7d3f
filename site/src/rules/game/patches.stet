// Bare patches, from one day to the next. A hen gains one in `meetings.react`.
part of game

// She heals only after a day on which she lost no squabble.
fn Game.patches_by_morning(self, bird: Bird) -> Patches {
  if @diary.any(entry => entry.happening.is_squabble_lost_by(bird.hen)) { return bird.patches }
  if bird.is_in_pen() { 0 } else { max(bird.patches - 1, 0) }
}

spec fn losses_in(entries: [Entry], hen: Hen) -> Int {
  entries.count(
    entry => entry.happening is :met(it)
      and it.encounter.manner == :squabble
      and it.encounter.loser == hen
  )
}
