// The pen, where a newcomer waits or a hen of the flock rests, and its gate.
part of game

// Her status says whether she's a newcomer or resting.
pub fn Game.bird_in_pen(self) -> Bird? { @birds.first_where(bird => bird.is_in_pen()) }

pub fn Game.flock(self) -> List<Hen> {
  @birds.filter(bird => bird.status != :newcomer).map(bird => bird.hen)
}

// The flock, without any hen who's resting in the pen. These sleep on the roost.
pub fn Game.hens_in_run(self) -> List<Hen> {
  @birds.filter(bird => not bird.is_in_pen()).map(bird => bird.hen)
}

// Why no hen can be put in the pen.
pub type Obstacle = gate_shut | pen_taken

pub fn Game.obstacle_to_pen(self) -> Obstacle? {
  if @minute >= bedtime { return :gate_shut }
  if @bird_in_pen() is none { none } else { :pen_taken }
}

// She goes at once, from wherever she is, and drops what she was doing.
pub fn Game.put_in_pen(edit self, hen: Hen) {
  claim @differs_only_in_place(old self)
  spec may_go = old @minute < bedtime
    and Int(hen) < (old @birds).size
    and (old @birds).all(it => not it.is_in_pen())
  claim if may_go { @has_in_pen(hen, :resting) } else { identical(self, old self) }

  if @obstacle_to_pen() is not none or @bird(hen) is none { return }
  edit bird = @birds[Int(hen)]
  (bird.at, bird.status) = (yard.pen.center(), :resting)
  bird.drop_errand()
  @note(:put_in_pen(hen))
}

pub fn Game.can_open_gate(self) -> Bool { @bird_in_pen() is not none and @minute < bedtime }

pub fn Game.open_gate(edit self) {
  claim @differs_only_in_place(old self)
  claim if old @minute < bedtime {
    @birds.all(it => not it.is_in_pen())
  } else {
    identical(self, old self)
  }

  if not @can_open_gate() { return }
  hen = @bird_in_pen()?.hen else return
  errand = Errand { purpose: :leave_pen, to: yard.gateway }
  @birds[Int(hen)] = Bird { ..@birds[Int(hen)], errand, status: :in_run }
  @note(:left_pen(hen))
}

spec fn Game.has_in_pen(self, hen: Hen, status: Status) -> Bool {
  @bird_in_pen() is some(bird) and bird.hen == hen and bird.status == status
}

// No memory, result, egg or patch differs, and nor does what any hen still needs.
spec fn Game.differs_only_in_place(self, other: Game) -> Bool {
  identical(@society, other.society)
    and identical(@eggs, other.eggs)
    and @birds.size == other.birds.size
    and every at, bird in @birds {
      bird.patches == other.birds[at].patches and has_same_needs(bird, other.birds[at])
    }
}

spec fn has_same_needs(one: Bird, other: Bird) -> Bool {
  one.eaten == other.eaten and one.bathed == other.bathed and one.ruffle == other.ruffle
}
