// Words that have to be read on a phone, where the picture is about a third of its size.
import test_tabs { BoundingBox, css, open_tab }
import ../helpers/results { ladder, society_with }
import ../helpers/saves { night_of }
import ../helpers/tabs { expect_apart, is_inside, numbers_in, open_game, show_game }
import ../rules/bird { Bird }
import ../rules/game { Game }
import ../rules/geometry { Point }
import ../rules/hens { Hen }
import ../rules/society { Society }

with test_tabs

// Words of 9 pixels make a line 10 high. A line is whole pixels, which can be measured as 9.99998.
fn expect_readable(words: [BoundingBox], frame: BoundingBox) {
  expect words.all(it => it.height.round() >= 10.0 and is_inside(it, frame))
}

test "too close can be read on a phone, even at the edge of the yard" {
  var game = Game(1)
  game.move(1, Point(50, 300))
  game.move(2, Point(50, 520))
  tab = open_game(game)
  tab.resize(390, 800)
  expect tab.texts(css(".rivalry-label")) == ["too close"]
  expect_readable(tab.bounding_boxes(css(".rivalry-label")), tab.bounding_box(css("#yard")))
}

test "the names on a roost of any size can be read, and overlap neither each other nor a nest" {
  set_time_limit(120s)
  tab = open_game(Game(1))
  size = each(6..=12)

  // The longest names are side by side, at the warm end and then at the cold one.
  longest_first = Hen.all[..size].sorted_by(hen => -hen.label.size)
  for order in [longest_first, longest_first.reversed()] {
    for has_hutch in [false, true] {
      var save = night_of(size, society_with(ladder(order)))
      if has_hutch { save.bird(:ruby).status = :resting }
      show_game(tab, save.game())
      expect tab.count(css(".hutch")) == Int(has_hutch)
      for width in [390, 704, 705, 1280] {
        tab.resize(width, 800)
        names = tab.bounding_boxes(css("#night .name"))
        expect names.size == size
        expect_readable(names, tab.bounding_box(css("#night")))
        expect_apart(names + tab.bounding_boxes(css(".nest .shell")))
      }
    }
  }
}

test "with Damson in the hutch and eleven on the roost, no names overlap" {
  var save = night_of(11, Society.settled(Hen.all[..11]))
  save.birds.push(Bird.newcomer(:damson))
  tab = open_game(save.game())
  tab.resize(390, 800)
  names = tab.bounding_boxes(css("#night .name"))
  expect names.size == 12 and tab.texts(css(".hutch .name")) == ["Damson"]
  expect_readable(names, tab.bounding_box(css("#night")))
  expect_apart(names)
}

// 44rem is 704 pixels.
test "the clock, the yard's words and the roost's names all change for a phone at one width" {
  tab = open_tab("/")
  (width, is_phone) = each((704, true), (705, false))
  tab.resize(width, 800)
  expect (tab.bounding_box(css(".controls")).width > 600.0) == is_phone
  name = css(".name", text: "Ruby")
  expect numbers_in(tab, name, "font-size") == [if is_phone { 21.0 } else { 13.0 }]

  // A phone puts every other name on a second line.
  show_game(tab, night_of(12, society_with(ladder(Hen.all))).game())
  [first, second, ..] = tab.bounding_boxes(css("#night .name")) else panic("too few names")
  expect (second.y > first.y + first.height) == is_phone
}
