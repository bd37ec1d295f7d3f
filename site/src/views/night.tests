import test_tabs { BoundingBox, BrowserTab, css, open_tab }
import ../helpers/games { game_with_no_bath }
import ../helpers/results {
  fewest_wins, ladder, large_flock, pepper_wants_a_rematch, results_of, society_with, tangled_flock,
  unsettled_society,
}
import ../helpers/saves { night_of }
import ../helpers/tabs { numbers_in, open_game, saved_game, show_game, text_of }
import ../rules/bird { Status }
import ../rules/encounters { Encounter }
import ../rules/game { Game }
import ../rules/hens { Hen }
import ../rules/society { Society }

with test_tabs

test "the hens roost in order, and an arrow shows where their circle was cut" {
  tab = open_tab("/")
  tab.click("To night")
  expect tab.texts(css("#night .name"))
    == ["Duchess", "Ruby", "Marigold", "Pepper", "Juniper", "Button"]
  expect tab.count(css(".upset")) == 1
  expect tab.attribute(css(".upset"), "aria-label") == "Pepper beats Ruby"
  expect tab.count(css(".nest .shell")) == 6 and tab.count(css(".pose-asleep")) == 6
  expect text_of(tab, ".headline") == "A full basket"
}

test "an empty nest says what its hen went without" {
  tab = open_game(game_with_no_bath())
  tab.click("To night")
  expect tab.texts(css(".complaint")) == List.filled(6, "no bath")
  expect tab.count(css(".nest .shell")) == 0 and text_of(tab, ".headline") == "6 empty nests"
}

test "the arrow runs from Pepper back to Ruby, and each egg is its own hen's" {
  tab = open_tab("/")
  tab.click("To night")
  path = numbers_in(tab, css(".upset"), "d")
  expect path[0].is_near(numbers_in(tab, css("#night .name", text: "Pepper"), "x")[0], 20)
  expect path[6].is_near(numbers_in(tab, css("#night .name", text: "Ruby"), "x")[0], 20)
  for place, name in tab.texts(css("#night .name")) {
    expect tab.count(css(":nth-child({place + 1} of .nest) .hen-{name.lower_ascii()}")) == 1
  }
}

test "twelve hens all roost, with an arrow for each win that circles back" {
  set_time_limit(120s)
  results = large_flock(each(0..5))
  tab = open_game(night_of(12, society_with(results)).game())
  names = tab.texts(css("#night .name"))
  expect names.sorted() == Hen.all.map(hen => "{hen.label}").sorted()
  places = Hen.all.map(hen => names.find_where(name => name == hen.label) else panic("no place"))
  upsets = results.encounters.filter(it => places[Int(it.winner)] > places[Int(it.loser)])
  expect tab.count(css(".upset")) == upsets.size
  wins = fewest_wins(results)
  for it in upsets {
    expect wins.has((it.loser, it.winner))
    expect tab.count(css(".upset[aria-label='{it.winner.label} beats {it.loser.label}']")) == 1
  }
}

test "three upsets make three arrows, and the warm end goes to the winners" {
  tab = open_game(night_of(12, society_with(tangled_flock())).game())
  names = tab.texts(css("#night .name"))
  expect tab.count(css(".upset")) == 3
  expect names[..3] == ["Duchess", "Hazel", "Cocoa"]
  expect names[8..] == ["Juniper", "Button", "Clover", "Olive"]
  expect tab.count(css("#chart .ring")) == 1 and tab.count(css(".crown")) == 0
}

test "a large flock's basket and nests have one egg from each hen who laid today, and no other" {
  layers = Hen.all.reversed().filter(hen => hen is not :marigold | :hazel)
  var save = night_of(12, Society(), day: 9, eggless: Hen.all)
  for hen in Hen.all { save.add_egg(hen, 8) }
  for hen in layers { save.add_egg(hen, 9) }
  tab = open_game(save.game())
  expect text_of(tab, ".basket p") == "10 of 12 eggs today" and tab.count(css(".missing")) == 2
  expect text_of(tab, ".headline") == "2 empty nests"
  for place, name in tab.texts(css("#night .name")) {
    eggs = layers.count(hen => hen.label == name)
    hers = ".hen-{name.lower_ascii()}"
    expect tab.count(css(".basket .egg[aria-label^='{name}'] {hers}")) == eggs
    expect tab.count(css(":nth-child({place + 1} of .nest) {hers}")) == eggs
  }
}

test "a newcomer who has only ever lost is at the cold end, and at the foot of the chart" {
  var save = night_of(7)
  save.add_results([Encounter { winner: :duchess, loser: :olive }])
  tab = open_game(save.game())
  expect tab.texts(css("#night .name"))
    == ["Duchess", "Ruby", "Marigold", "Pepper", "Juniper", "Button", "Olive"]
  expect numbers_in(tab, css(".node", text: "Olive"), "transform")[1]
    == numbers_in(tab, css(".node", text: "Button"), "transform")[1]
}

test "of three in a circle, the one with a fourth win has the warmest place" {
  var save = night_of(7)
  save.add_results([Encounter { winner: :marigold, loser: :olive }])
  tab = open_game(save.game())
  expect tab.texts(css("#night .name"))[..4] == ["Duchess", "Marigold", "Pepper", "Ruby"]
  expect tab.attribute(css(".upset"), "aria-label") == "Ruby beats Marigold"
}

test "a hen gives up her place to a stranger whom she fears from watching" {
  var save = night_of(7)
  save.add_results([Encounter { winner: :juniper, loser: :olive }])

  // Juniper won the rematch, but Button missed that.
  has_watched = each(false, true)
  seen = Encounter { winner: :olive, loser: :juniper, witnesses: [:button] }
  if has_watched { save.add_sighting(seen) }
  tab = open_game(save.game())
  expect tab.texts(css("#night .name"))[5..]
    == if has_watched { ["Olive", "Button"] } else { ["Button", "Olive"] }
}

test "the hens wake in the order that they were seen to roost" {
  tab = open_game(night_of(12, unsettled_society(each(0..4))).game())
  names = tab.texts(css("#night .name"))
  tab.click("Next morning")
  expect saved_game(tab).birds.sorted_by(it => it.errand.minutes).map(it => "{it.hen.label}")
    == names
}

test "when a circle puts a hen ahead of a stranger she fears, the arrow isn't called a win" {
  // Three chains lead from Ruby to Pepper, so it takes fewer arrows to cut the two that lead back.
  var save = night_of(7)
  save.set_results(
    results_of([
      (:duchess, :marigold), (:marigold, :pepper), (:ruby, :duchess), (:pepper, :button),
      (:button, :ruby), (:ruby, :juniper), (:juniper, :pepper), (:ruby, :olive), (:olive, :pepper),
    ]).encounters
  )
  seen = Encounter { winner: :pepper, loser: :button, witnesses: [:ruby] }
  save.add_sighting(seen)
  tab = open_game(save.game())
  expect tab.texts(css("#night .name"))
    == ["Ruby", "Olive", "Juniper", "Duchess", "Marigold", "Pepper", "Button"]
  expect tab.count(css(".upset")) == 2
  for label in ["Button beats Ruby", "Ruby yields to Pepper"] {
    expect tab.count(css(".upset[aria-label='{label}']")) == 1
  }
}

test "every hen is in the night's picture once, by name and where she sleeps, and so is the crown" {
  set_time_limit(120s)
  tab = open_game(Game(1))
  hens = Hen.all[..each(7..=12)]
  last = hens[hens.size - 1]
  for status in Status.all {
    // She has met nobody, or she's at the foot of a ladder, or at its top.
    for order in [hens[..hens.size - 1], hens, hens.reversed()] {
      var save = night_of(hens.size, society_with(ladder(order)), eggless: hens)
      save.bird(last).status = status
      show_game(tab, save.game())
      for hen in hens {
        part = if hen == last and status != :in_run { ".hutch" } else { "#night" }
        expect tab.count(css("{part} > g > .figure.hen-{hen.name}")) == 1
        expect tab.count(css("{part} > .name", text: hen.label)) == 1
      }

      expect tab.count(css("#night .figure")) == hens.size
      expect tab.count(css("#night .nest")) == hens.size - Int(status == :newcomer)
      expect tab.count(css("#night .crown")) == 1
      expect tab.count(css("#night .hen-{order[0].name} .crown")) == 1
      expect tab.count(css(".hutch .grudge")) == Int(status == :resting and not order.has(last))
    }
  }
}

test "neither Marigold's Hmph nor Pepper's has the arrow through it" {
  tab = open_game(night_of(6, pepper_wants_a_rematch()).game())
  expect tab.count(css(".grudge")) == 2 and tab.count(css(".upset")) == 1
  expect_arrows_clear_of(".grudge", tab)
}

test "no arrow crosses a Hmph or the caption, on a roost of any size" {
  set_time_limit(120s)
  hens = Hen.all[..each(6..=12)]

  // The hens make one circle, so an arrow spans the roost, and strangers leave them all glaring.
  circle = List.filled_by(hens.size, at => (hens[at], hens[(at + 1) % hens.size]))
  tangle = large_flock(4).encounters.filter(it => hens.has(it.winner) and hens.has(it.loser))
  var save = night_of(hens.size)
  save.set_results(each(results_of(circle).encounters, tangle))
  tab = open_game(save.game())
  expect tab.count(css(".upset")) > 0 and tab.count(css(".grudge")) > 0
  for width in [1280, 390] {
    tab.resize(width, 800)
    expect_arrows_clear_of(".grudge, .caption", tab)
  }
}

// Walks along each arrow and its barbs, with a dot as thick as its stroke.
fn expect_arrows_clear_of(selector: Str, tab: BrowserTab) {
  (frame, texts) = (tab.bounding_box(css("#night")), tab.bounding_boxes(css(selector)))
  for index in 0..tab.count(css(".upset")) {
    numbers = numbers_in(tab, css(":nth-child({index + 1} of .upset)"), "d")
    [from, rise, fall, to, left, _, right] =
      numbers.chunks(2).map(it => Point(it[0], it[1])) else panic("that isn't an arrow")
    curve = List.filled_by(201, step => {
      (done, due) = (F64(step) / 200.0, 1.0 - F64(step) / 200.0)
      from * due.powi(3) + (rise * due + fall * done) * (3.0 * due * done) + to * done.powi(3)
    })

    for spot in curve + [to + left, to + right] {
      corner = (spot - Point(1.5, 1.5)) * (frame.width / 1000.0)
      size = 3.0 * frame.width / 1000.0
      dot = BoundingBox { x: frame.x + corner.x, y: frame.y + corner.y, width: size, height: size }
      expect not texts.any(text => text.overlaps(dot))
    }
  }
}
