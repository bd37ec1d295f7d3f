const feet = Point(400, 400)

fn spots(placed: [Placed]) -> List<Point> {
  placed.map(it => Point(it.space.at.x.round_to(1), it.space.at.y.round_to(1)))
}

test "a name stays under its hen unless another is in the way, and then moves no more than it must" {
  hens = [(Hen.ruby, feet), (Hen.olive, feet + Point(0, 3)), (Hen.pearl, feet + Point(60, 0))]
  expect spots(lay_out(hens, [], false)) == [Point(400, 420), Point(400, 436.9), Point(460, 420)]
}

expect lay_out([], [], false).is_empty()

test "wherever the hens are, a name is moved only by another word or by the edge" (
  steps: [(u8, u8); 12],
  is_phone: Bool,
) {
  corner = each(Point(12, 203), Point(700, 352))
  hens = Hen.all.map(hen => (hen, corner + Point(F64(steps[Int(hen)].0), F64(steps[Int(hen)].1))))
  names = lay_out(hens, [], is_phone)
  expect names.size == 12
  for count, name in names {
    unmoved = name.word.own_space(is_phone)
    expect (name.space == unmoved) == names[..count].all(other => unmoved.is_clear_of(other.space))
    expect name.space.at.distance_to(hens[count].1) < 200.0
  }
}

test "a cry steps aside for a name, and is left out once the room nearby is used up" {
  cries = List.filled(5, Word { wording: :mine, home: Point(400, 418) })
  expect spots(lay_out([(:ruby, feet)], cries, false))
    == [Point(400, 420), Point(400, 401.3), Point(400, 442.9), Point(400, 376.6)]
}

test "a cry keeps off the hutch's sign" {
  cry = Word { wording: :mine, home: scenery.sign_at }
  expect spots(lay_out([], [cry], false)) == [scenery.sign_at - Point(0, 19.7)]
}

test "a cry or a label moves only a little, and is left out only if no spot nearby is free" (
  steps: [(u8, u8); 20],
  is_phone: Bool,
) {
  corner = each(Point(0, 130), Point(760, 100))
  homes = steps.map(((x, y)) => corner + Point(F64(x), F64(y)))
  hens = Hen.all[..6].map(hen => (hen, homes[Int(hen)]))
  wordings = [Wording.mine, :stare_down, :squawk, :too_close]
  remarks = List.filled_by(14, at => Word { wording: wordings[at % 4], home: homes[at + 6] })
  for count, word in remarks {
    before = lay_out(hens, remarks[..count], is_phone)
    own = word.own_space(is_phone)
    if lay_out(hens, remarks[..count + 1], is_phone).get(before.size) is some(it) {
      expect it.word == word and it.space.at.distance_to(own.at) <= 2.6 * own.font_size
    } else {
      expect not has_room_nearby(own, [sign] + before.map(it => it.space))
    }
  }
}

// Tries a grid of spots, up to two lines away.
fn has_room_nearby(own: Space, taken: [Space]) -> Bool {
  for across in -8..=8 {
    for down in -8..=8 {
      step = Point(F64(across), F64(down)) * (0.32 * own.font_size)
      moved = Space { ..own, at: own.at + step }
      is_near = moved.at.distance_to(own.at) < 2.6 * own.font_size and own.bounds().has(moved.at)
      if is_near and taken.all(other => moved.is_clear_of(other)) { return true }
    }
  }

  false
}
