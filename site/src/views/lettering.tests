import random
import test_tabs { BrowserTab, css, open_tab, wait }
import ../helpers/birds { standing }
import ../helpers/games { pass_time }
import ../helpers/saves { Save, flock_of }
import ../helpers/tabs { expect_apart, is_inside, numbers_in, open_game, show_game }
import ../rules/bird { Bird }
import ../rules/encounters { Encounter, Manner }
import ../rules/game { Game }
import ../rules/hens { Hen }
import ../rules/yard { Yard }

with test_tabs

test "the names of four hens at one dish all show, and none overlaps another" {
  dish = Point(160, 520)
  var save = flock_of(6, asleep_for: 60)
  save.put(standing(:marigold, dish, :eat, fixture: 2))
  for (hen, step) in [
    (Hen.pepper, Point(-15, 5)),
    (Hen.ruby, Point(10, -5)),
    (Hen.juniper, Point(0, 12)),
  ] {
    save.put(standing(hen, dish + step, :wait))
  }

  tab = open_game(save.game())
  tab.resize(each(1280, 390), 800)
  expect tab.texts(css("#yard .name")).sorted() == ["Juniper", "Marigold", "Pepper", "Ruby"]
  expect_apart(tab.bounding_boxes(css("#yard .name")))
}

// Twelve hens who stand within `spread` of a spot, each way.
fn crowd_at(spot: Point, spread: Int) -> List<Bird> {
  var rng = random.new(spread)
  Hen.all.map(hen => {
    step = Point(F64(rng.between(-spread, spread)), F64(rng.between(-spread, spread)))
    standing(hen, yard.run.nearest_to(spot + step), :wait)
  })
}

test "however twelve hens crowd together, each name is in the yard, apart and near its hen" {
  set_time_limit(120s)
  (spot, spread) = each(
    (Point(400, 400), 0),
    (Point(400, 400), 30),
    (Point(400, 400), 90),
    (Point(400, 400), 300),
    (Point(50, 605), 0),
    (Point(780, 605), 60),
  )

  birds = crowd_at(spot, spread)
  tab = open_game(Save { ..flock_of(12), birds }.game())
  for (width, reach) in [(1280, 130.0), (705, 130.0), (704, 200.0), (390, 200.0), (320, 200.0)] {
    tab.resize(width, 800)
    expect_legible_names(tab, 12)
    frame = tab.bounding_box(css("#yard"))
    for bird in birds {
      name = tab.bounding_box(css("#yard .name", text: bird.hen.label))
      middle = Point(name.x + name.width / 2.0 - frame.x, name.y + name.height / 2.0 - frame.y)
      expect (middle * (1000.0 / frame.width)).distance_to(bird.at) < reach
    }
  }
}

test "names stay apart while the hens are on the move" {
  set_time_limit(120s)
  tab = open_game(Save { ..flock_of(12), birds: crowd_at(Point(400, 400), 60) }.game())
  tab.resize(each(1280, 390), 800)
  tab.click("Let them out")
  for _ in 0..20 {
    wait(100ms)
    expect_legible_names(tab, tab.count(css(".yard-hen")))
  }
}

fn expect_legible_names(tab: BrowserTab, count: Int) {
  (names, frame) = (tab.bounding_boxes(css("#yard .name")), tab.bounding_box(css("#yard")))
  expect names.size == count and names.all(name => is_inside(name, frame))
  expect_apart(names)
}

test "on a first screen with two cries by a dish, all six names and a Mine! can be read" {
  var game = Game(173386)
  pass_time(edit game, 120)
  tab = open_game(game)
  tab.resize(each(1280, 390), 800)
  expect_legible_names(tab, 6)
  expect tab.texts(css("#yard .cry")).has("Mine!")
  expect_apart(tab.bounding_boxes(css("#yard text")))
}

test "a dish and a bath from the shed make seven red lines, whose labels are apart" {
  tab = open_tab("/")
  tab.resize(each(1280, 390), 800)
  for label in ["To night", "Next morning", "Add dish", "Add dust bath"] { tab.click(label) }
  boxes = tab.bounding_boxes(css(".rivalry-label", text: "too close"))
  expect tab.count(css(".rivalry")) == 7 and tab.texts(css("#yard .name")) == ["Olive"]
  expect boxes.size >= 3 and boxes.all(box => box.height.round() >= 10.0)
  expect_apart(tab.bounding_boxes(css("#yard text")))
}

// Twelve hens, all the dishes and baths that the shed can hold, and a dozen meetings of every kind,
// within `spread` of a spot. Damson is in the pen.
fn uproar_at(spot: Point, spread: Int) -> Game {
  var rng = random.new(spread)
  var save = Save { ..flock_of(12), birds: crowd_at(spot, spread), yard: Yard() }
  save.put(Bird { ..standing(:damson, yard.pen.nearest_to(spot), :wait), status: :newcomer })
  for count, winner in Hen.all {
    loser = Hen.all[(count + rng.between(1, 11)) % 12]
    encounter = Encounter { winner, loser, manner: Manner.all[count % 3] }
    save.add_meeting(encounter, :jealousy, save.bird(winner).at.halfway_to(save.bird(loser).at))
  }

  for count, bird in crowd_at(spot, spread + 1)[..7] {
    _ = save.yard.place(if count < 4 { :dish } else { :bath }, bird.at)
  }

  save.game()
}

// This measures whatever text the yard has, so it covers any kind of word that's added later.
fn expect_legible_yard(tab: BrowserTab) {
  (words, frame) = (tab.bounding_boxes(css("#yard text")), tab.bounding_box(css("#yard")))
  expect_apart(words)
  expect words.all(word => is_inside(word, frame))
  expect tab.count(css("#yard .name")) == tab.count(css(".yard-hen"))
}

test "in any uproar no two words touch, each hen keeps her name, and each red line is drawn" {
  set_time_limit(120s)
  tab = open_game(Game(1))
  spot = each(Point(400, 400), Point(50, 235), Point(50, 605), Point(780, 235), Point(780, 605))
  for spread in [0, 40, 120, 300] {
    game = uproar_at(spot, spread)
    show_game(tab, game)
    expect tab.count(css(".yard-hen")) == 12
    expect tab.count(css(".rivalry")) == game.yard.rivalries().size
    for width in [1280, 705, 704, 390] {
      tab.resize(width, 800)
      expect_legible_yard(tab)
    }
  }
}

test "no two words touch while an uproar plays on" {
  set_time_limit(120s)
  tab = open_game(uproar_at(Point(400, 400), 150))
  tab.resize(each(1280, 390), 800)
  tab.click("Let them out")
  for _ in 0..20 {
    wait(200ms)
    expect_legible_yard(tab)
  }
}

test "each kind of meeting has its own cry, which fades and goes" {
  (manner, cry) = each(
    (Manner.squabble, "SQUAWK!"),
    (Manner.stare_down, "stare-down"),
    (Manner.gave_way, "Mine!"),
  )

  var save = Save(Game(1))
  save.put(standing(:duchess, Point(600, 450), :wait))
  save.put(standing(:marigold, Point(660, 450), :wait))
  encounter = Encounter { winner: :duchess, loser: :marigold, manner }
  save.add_meeting(encounter, :jealousy, Point(630, 450))
  tab = open_game(save.game())
  expect tab.texts(css(".cry")) == [cry] and numbers_in(tab, css(".cry"), "opacity") == [1.0]
  show_game(tab, Save { ..save, minute: 25 }.game())
  expect numbers_in(tab, css(".cry"), "opacity") == [0.5]
  show_game(tab, Save { ..save, minute: 30 }.game())
  expect tab.count(css(".cry")) == 0
}
