// The pen, where a newcomer waits or a hen of the flock rests, and its gate.
part of game

// Her status says whether she's a newcomer or resting.
pub fn Game.bird_in_pen(self) -> Bird? { @birds.first_where(bird => bird.is_in_pen()) }

// Every hen but a newcomer, in the order that they came to the yard.
pub fn Game.flock(self) -> List<Hen> {
  claim every hen: Hen {
    result.has(hen) == (@bird(hen) is some(it) and it.status != :newcomer)
  }

  @birds.filter(bird => bird.status != :newcomer).map(bird => bird.hen)
}

// The flock, without any hen who's resting in the pen. These sleep on the roost.
pub fn Game.hens_in_run(self) -> List<Hen> {
  claim every hen: Hen {
    result.has(hen) == (@bird(hen) is some(it) and it.status == :in_run)
  }

  @birds.filter(bird => not bird.is_in_pen()).map(bird => bird.hen)
}

// Why no hen can be put in the pen.
pub type Obstacle = gate_shut | pen_taken

pub fn Game.obstacle_to_pen(self) -> Obstacle? {
  if @minute >= bedtime { return :gate_shut }
  if @bird_in_pen() is none { none } else { :pen_taken }
}

// She goes at once, from wherever she is, and drops what she was doing.
pub fn Game.put_in_pen(edit self, hen: Hen) {
  claim @differs_only_in_place(old self)
  spec may_go = old @minute < bedtime
    and Int(hen) < (old @birds).size
    and (old @birds).all(it => not it.is_in_pen())
  claim if may_go { @has_in_pen(hen, :resting) } else { identical(self, old self) }

  if @obstacle_to_pen() is not none or @bird(hen) is none { return }
  edit bird = @birds[Int(hen)]
  (bird.at, bird.status) = (yard.pen.center(), :resting)
  bird.drop_errand()
  @note(:put_in_pen(hen))
}

pub fn Game.can_open_gate(self) -> Bool { @bird_in_pen() is not none and @minute < bedtime }

pub fn Game.open_gate(edit self) {
  claim @differs_only_in_place(old self)
  claim if old @minute < bedtime {
    @birds.all(it => not it.is_in_pen())
  } else {
    identical(self, old self)
  }

  if not @can_open_gate() { return }
  hen = @bird_in_pen()?.hen else return
  errand = Errand { purpose: :leave_pen, to: yard.gateway }
  @birds[Int(hen)] = Bird { ..@birds[Int(hen)], errand, status: :in_run }
  @note(:left_pen(hen))
}

spec fn Game.has_in_pen(self, hen: Hen, status: Status) -> Bool {
  @bird_in_pen() is some(bird) and bird.hen == hen and bird.status == status
}

// No memory, result, egg or patch differs, and nor does what any hen still needs.
spec fn Game.differs_only_in_place(self, other: Game) -> Bool {
  identical(@society, other.society)
    and identical(@eggs, other.eggs)
    and @birds.size == other.birds.size
    and every at, bird in @birds {
      bird.patches == other.birds[at].patches and has_same_needs(bird, other.birds[at])
    }
}

spec fn has_same_needs(one: Bird, other: Bird) -> Bool {
  one.eaten == other.eaten and one.bathed == other.bathed and one.ruffle == other.ruffle
}

// Only the latest hen can be a newcomer, and no founder can.
spec fn only_the_latest_is_new(birds: [Bird]) -> Bool {
  every at, bird in birds {
    if bird.status == :newcomer { at >= founders and at == birds.size - 1 }
  }
}

// Since there's only one newcomer, the pen holds one hen at most.
spec fn a_resting_hen_is_alone(birds: [Bird]) -> Bool {
  every at, bird in birds {
    if bird.status == :resting {
      every other_at, other in birds { other_at == at or not other.is_in_pen() }
    }
  }
}

// She has no dish, bath or perch.
spec fn a_resting_hen_uses_nothing(birds: [Bird]) -> Bool {
  every bird in birds {
    if bird.status == :resting { bird.errand.purpose is not :eat | :bathe | :preen }
  }
}

spec fn each_keeps_her_status(before: [Bird], now: [Bird]) -> Bool {
  now.size >= before.size and every at, was in before { now[at].status == was.status }
}

// Her meal, bath and feathers stay as they were.
spec fn a_resting_hen_keeps_her_needs(before: [Bird], now: [Bird]) -> Bool {
  every at, was in before {
    if was.status == :resting { now.get(at) is some(bird) and has_same_needs(bird, was) }
  }
}
