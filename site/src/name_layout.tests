const feet = Point(400, 400)

test "a name stays under its hen unless another is in the way, and then moves no more than it must" {
  names = lay_out([(:ruby, feet), (:olive, feet + Point(0, 3)), (:pearl, feet + Point(60, 0))], 10)
  expect names.map(name => name.at) == [Point(400, 420), Point(400, 433), Point(460, 420)]
}

expect lay_out([], 13).is_empty()

test "wherever the hens are, a name is moved only by another name or by the edge" (
  steps: [(u8, u8); 12],
  is_phone: Bool,
) {
  corner = each(Point(12, 203), Point(700, 352))
  hens = Hen.all.map(hen => (hen, corner + Point(F64(steps[Int(hen)].0), F64(steps[Int(hen)].1))))
  names = lay_out(hens, if is_phone { 21.0 } else { 13.0 })
  for count, name in names {
    unmoved = Name { ..name, at: name.bounds().nearest_to(name.home) }
    expect (name == unmoved) == names[..count].all(other => unmoved.is_clear_of(other))
    expect name.at.distance_to(hens[count].1) < 200.0
  }
}
