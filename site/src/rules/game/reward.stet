// What a good night brings: another hen, or with twelve, the ending.
part of game

pub fn Game.is_thriving(self) -> Bool { @is_basket_full() and @quarrelers().is_empty() }

// A full basket on a peaceful night is rewarded only if the pen is free.
fn Game.is_rewarded(self) -> Bool {
  claim result == @has_earned_a_reward()

  // With nobody in the pen, the flock is all of the hens.
  prove if @bird_in_pen() is none { @flock() == @birds.map(bird => bird.hen) }
  @is_thriving() and @bird_in_pen() is none
}

// The hen who comes in the morning.
pub fn Game.next_arrival(self) -> Hen? {
  claim (result is not none) == (@has_earned_a_reward() and @birds.size < 12)

  if @is_rewarded() { Hen.all.get(@birds.size) } else { none }
}

// Whether tonight shows the ending.
pub fn Game.is_perfect_dozen(self) -> Bool {
  claim result == (@has_earned_a_reward() and @birds.size == 12)

  @is_rewarded() and @birds.size == Hen.all.size
}

// The pen is empty, every hen has laid today, and no two of them would fight. This checks
// `is_rewarded`, so it doesn't call that or its helpers.
spec fn Game.has_earned_a_reward(self) -> Bool {
  every one in @birds {
    one.status == :in_run
      and @eggs.has_laid(one.hen, @day)
      and every other in @birds { not @society.are_at_odds(one.hen, other.hen) }
  }
}
