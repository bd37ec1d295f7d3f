// What a good night brings: another hen, or with twelve, the ending.
part of game

pub fn Game.is_thriving(self) -> Bool { @is_basket_full() and @quarrelers().is_empty() }

// A full basket on a peaceful night brings another hen in the morning, if the pen is free.
pub fn Game.next_arrival(self) -> Hen? {
  claim (result is not none) == (@has_earned_a_reward() and @birds.size < 12)

  if @is_thriving() and @bird_in_pen() is none { Hen.all.get(@birds.size) } else { none }
}

// Whether tonight shows the ending.
pub fn Game.is_perfect_dozen(self) -> Bool {
  claim result == (@has_earned_a_reward() and @birds.size == 12)

  @is_thriving() and @bird_in_pen() is none and @birds.size == Hen.all.size
}

// The pen is empty, every hen has laid today, and no two of them would fight.
spec fn Game.has_earned_a_reward(self) -> Bool {
  every one in @birds {
    one.status == :in_run
      and @eggs.has_laid(one.hen, @day)
      and every other in @birds { not @society.are_at_odds(one.hen, other.hen) }
  }
}
