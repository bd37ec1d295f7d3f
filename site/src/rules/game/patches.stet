// Bare patches, from one day to the next. A hen gains one in `meetings.react`.
part of game

// She heals only after a day on which she lost no squabble.
fn Game.patches_by_morning(self, bird: Bird) -> Patches {
  if @diary.any(entry => entry.happening.is_squabble_lost_by(bird.hen)) { return bird.patches }
  if bird.is_in_pen() { 0 } else { max(bird.patches - 1, 0) }
}

spec fn losses_in(entries: [Entry], hen: Hen) -> Int {
  entries.count(
    entry => entry.happening is :met(it)
      and it.encounter.manner == :squabble
      and it.encounter.loser == hen
  )
}

// By day, a hen gains a patch for each squabble that she loses, up to four, and none heals.
spec fn patches_follow_losses(
  before: [Bird],
  now: [Bird],
  old_diary: [Entry],
  diary: [Entry],
) -> Bool {
  now.size == before.size and every at, was in before {
    losses = losses_in(diary, was.hen) - losses_in(old_diary, was.hen)
    losses >= 0 and now[at].patches == min(was.patches + losses, 4)
  }
}

// A hen who lost no squabble heals one patch, or all of them in the hutch. A newcomer has none.
spec fn patches_heal_overnight(before: Game, now: Game) -> Bool {
  every at, bird in now.birds {
    bird.patches == match before.birds.get(at) {
      none => 0
      some(was) => if not before.is_night() or losses_in(before.diary, was.hen) > 0 {
        was.patches
      } else if was.status is :newcomer | :resting {
        0
      } else {
        max(was.patches - 1, 0)
      }
    }
  }
}
