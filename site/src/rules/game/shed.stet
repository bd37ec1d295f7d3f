// The keeper's changes to the yard.
part of game

pub fn Game.spare(self, kind: Kind) -> Int {
  kind.allowance(@birds.size - founders) - @yard.all_of(kind).size
}

// Returns the new fixture's id, or none if the shed has no more of its kind.
pub fn Game.place(edit self, kind: Kind, at: Point) -> Int? {
  if @spare(kind) > 0 { @yard.place(kind, at) } else { none }
}

pub fn Game.move(edit self, id: Int, to: Point) {
  @yard.move(id, to)
  @shoo_from(id)
}

pub fn Game.put_away(edit self, id: Int) {
  @yard.remove(id)
  @shoo_from(id)
}

fn Game.shoo_from(edit self, id: Int) {
  for edit bird in @birds {
    if bird.errand.fixture == id { bird.drop_errand() }
  }
}
