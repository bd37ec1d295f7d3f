import test_tabs { css }
import ../driving { expect_apart, open_game }
import ../rules/bird { Errand }
import ../rules/saves { game_with }

with test_tabs

fn standing(hen: Hen, at: Point) -> Bird {
  Bird { hen, at, errand: Errand { purpose: :wait, to: at, minutes: 9 } }
}

test "the names of four hens at one dish all show, and none overlaps another" {
  dish = Point(160, 520)
  var birds = Hen.all[..6].map(hen => Bird.asleep(hen, 60))
  birds[1] = Bird {
    hen: :marigold,
    at: dish,
    errand: Errand { purpose: :eat, to: dish, minutes: 9, fixture: 2 },
  }

  for (hen, step) in [
    (Hen.pepper, Point(-15, 5)),
    (Hen.ruby, Point(10, -5)),
    (Hen.juniper, Point(0, 12)),
  ] {
    birds[Int(hen)] = standing(hen, dish + step)
  }

  tab = open_game(game_with(birds))
  tab.resize(each(1280, 390), 800)
  expect tab.texts(css("#yard .name")).sorted() == ["Juniper", "Marigold", "Pepper", "Ruby"]
  expect_apart(tab.bounding_boxes(css("#yard .name")))
}
