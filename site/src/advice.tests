import random
import test_tabs { BrowserTab, css }
import ./helpers/games { game_with_no_bath, olive_meets_duchess, second_morning }
import ./helpers/results { introduced, pepper_wants_a_rematch, usual_society }
import ./helpers/saves { Save, flock_of, night_of }
import ./helpers/tabs { open_game, saved_game, show_game, text_of }
import ./rules/encounters { Encounter }
import ./rules/game { bedtime }
import ./rules/geometry { Point }
import ./rules/society { Occasion, Society }

test "a newcomer is announced, introduced at the fence and let in to a yard that has too little"
    with test_tabs {
  tab = open_game(Game(12))
  tab.click("To night")
  expect text_of(tab, ".guide p")
    == "A neighbor is bringing you Olive the Olive Egger in the morning."
  tab.click("Next morning")
  expect text_of(tab, ".guide strong") == "Olive is in the pen, and would squabble with 6 hens."
  expect tab.is_visible("Olive hasn't met anyone yet.")
  for _ in 0..13 { tab.press_in(css("#fixture-3"), "right") }
  for label in ["To night", "Next morning"] { tab.click(label) }
  expect tab.count(css(".node")) == 7 and text_of(tab, ".basket p") == "0 of 6 eggs today"
  for label in ["Add dust bath", "Add perch", "Open the gate", "To night"] { tab.click(label) }
  expect tab.texts(css("#night .name")).has("Olive") and not tab.is_visible("Open the gate")
  expect text_of(tab, ".basket p") == "4 of 7 eggs today" and tab.count(css(".no-egg")) == 3
  expect tab.count(css(".grudge")) == 2 and tab.count(css(".complaint", text: "at odds")) == 2
  expect text_of(tab, ".guide strong") == "Juniper, Button and Olive didn't lay."
  expect text_of(tab, ".guide p").ends_with("There's a spare dish in the shed.")
}

test "a rematch is put down to the hen who lost last time" {
  game = flock_of(6, pepper_wants_a_rematch()).game()
  expect for_game(game).news == "Pepper saw Marigold lose, and wants a rematch."
}

expect for_game(olive_meets_duchess()).news == "Olive and Marigold have yet to settle who's boss."

test "empty nests are explained by what was left in the shed" {
  var game = game_with_no_bath()
  game.finish_day()
  expect for_game(game).tip == "The day ran out. There's a spare dust bath in the shed."
}

test "the ending adds up the days, eggs and squabbles" with test_tabs {
  var save = Save { ..night_of(12, Society.settled(Hen.all), day: 9), squabbles: 1 }
  save.add_egg(:ruby, 8)
  tab = open_game(save.game())
  expect text_of(tab, ".headline") == "A perfect dozen!"
  expect text_of(tab, ".guide p").starts_with("In 9 days you've had 13 eggs and 1 squabble.")
  tab.click("Next morning")
  expect text_of(tab, ".basket p") == "0 of 12 eggs today" and not tab.is_visible("Open the gate")
}

test "a full basket with a quarrel keeps its eggs, but brings nobody" with test_tabs {
  tab = open_game(night_of(6, pepper_wants_a_rematch()).game())
  expect text_of(tab, ".headline") == "A full basket, but a quarrel"
  expect text_of(tab, ".guide strong") == "Every hen laid, but Marigold and Pepper are at odds."
  expect text_of(tab, ".guide p")
    == "The eggs still count, but it takes a full basket on a peaceful night to bring a new hen."
  expect text_of(tab, ".basket p") == "6 of 6 eggs today"
  tab.click("Next morning")
  expect saved_game(tab).birds.size == 6 and saved_game(tab).eggs.laid.size == 6
}

test "the same night without the quarrel brings Olive" with test_tabs {
  tab = open_game(night_of(6).game())
  expect text_of(tab, ".headline") == "A full basket"
  tab.click("Next morning")
  expect saved_game(tab).bird(:olive)?.status == :newcomer
}

test "twelve eggs are a perfect dozen only once the last quarrel is settled" with test_tabs {
  var society = introduced(Hen.all, [:pepper, :damson])
  tab = open_game(night_of(12, society).game())
  expect text_of(tab, ".headline") == "A full basket, but a quarrel"
  expect text_of(tab, ".guide strong") == "Every hen laid, but Pepper and Damson are at odds."
  expect text_of(tab, ".guide p").ends_with("on a peaceful night for a perfect dozen.")
  expect text_of(tab, ".basket p") == "12 of 12 eggs today"
  _ = society.meet(:pepper, :damson, Occasion {})
  expect text_of(open_game(night_of(12, society).game()), ".headline") == "A perfect dozen!"
}

test "a quarrel with the newcomer doesn't count, and she doesn't hide the flock's own"
    with test_tabs {
  has_quarrel = each(false, true)
  founders = if has_quarrel { pepper_wants_a_rematch() } else { usual_society() }
  society = introduced(Hen.all[..7], [:olive, :duchess], founders)
  expect society.are_at_odds(:olive, :duchess)
  var save = night_of(6, society)
  save.birds.push(Bird.newcomer(:olive))
  tab = open_game(save.game())
  expect tab.texts(css(".headline, .guide strong"))
    == if has_quarrel {
      ["A full basket, but a quarrel", "Every hen laid, but Marigold and Pepper are at odds."]
    } else {
      ["A full basket", "Olive is spending the night in the hutch."]
    }

  expect text_of(tab, ".guide p").contains("peaceful night") == has_quarrel
}

test "the advice names each hen of several quarrels once, in the order that they came" {
  society = introduced(Hen.all[..8], [:cocoa, :duchess, :olive], pepper_wants_a_rematch())
  expect for_game(night_of(8, society).game()).news
    == "Every hen laid, but Duchess, Marigold, Pepper, Olive and Cocoa are at odds."
}

const how_to_settle = "Put one of the rivals in the pen, and they can settle it through the wire."

test "when a quarrel alone leaves nests empty, the tip says so, and doesn't blame the yard"
    with test_tabs {
  has_juniper_laid = each(false, true)
  eggless: List<Hen> = if has_juniper_laid { [:olive] } else { [:juniper, :olive] }
  who = if has_juniper_laid { "Olive" } else { "Juniper and Olive" }
  society = introduced(Hen.all[..7], [:juniper, :olive])
  tab = open_game(night_of(7, society, day: 3, eggless: eggless).game())
  expect tab.texts(css(".complaint")) == List.filled(eggless.size, "at odds")
  expect text_of(tab, ".guide strong") == "{who} didn't lay."
  expect text_of(tab, ".guide p") == "A quarrel kept {who} off the nest. {how_to_settle}"
}

test "the tip has soreness, then the quarrel, and then the yard if a hen went without"
    with test_tabs {
  society = introduced(Hen.all[..9], [:pepper, :pearl])
  var save = night_of(9, society, day: 3, eggless: [:pepper, :ruby, :pearl])
  for hen in [Hen.ruby, :pearl] { save.bird(hen).patches = 2 }
  went_without = each(true, false)
  if went_without {
    (save.bird(:pearl).bathed, save.bird(:pearl).ruffle) = (0, 30)
  }

  tab = open_game(save.game())
  pearls: List<Text> = if went_without { ["no bath", "ruffled"] } else { [] }
  expect tab.texts(css(".complaint")).sorted()
    == (["at odds", "at odds", "sore", "sore"] + pearls).sorted()
  yard = if went_without { " The day ran out. There's a spare dish in the shed." } else { "" }
  expect text_of(tab, ".guide p")
    == "Ruby and Pearl are sore. {how_to_heal} A quarrel kept Pepper and Pearl off the nest. {how_to_settle}{yard}"
}

// A few empty nests, with any mix of troubles, and perhaps a hen or a newcomer in the pen.
fn troubled_night(seed: Int) -> Save {
  var rng = random.new(seed)
  flock = Hen.all[..8]
  unlucky = flock[rng.below(8)]
  eggless = flock.filter(hen => hen == unlucky or rng.chance(0.2))
  society = introduced(flock, flock.filter(_ => rng.chance(0.3)))
  var save = night_of(8, society, day: 3, eggless: eggless)
  for edit bird in save.birds {
    if rng.chance(0.3) { bird.patches = 2 }
    if rng.chance(0.1) { bird.eaten = 0 }
    if rng.chance(0.1) { bird.bathed = 0 }
    if rng.chance(0.1) { bird.ruffle = 30 }
  }

  match rng.below(4) {
    0 => save.birds.push(Bird.newcomer(:pearl))
    1 => save.bird(unlucky).status = :resting
    2 => save.bird(flock[rng.below(8)]).status = :resting
    else => {}
  }

  save
}

// The hens whose nests say this on the page, in the order that they came.
fn nests_saying(complaint: Str, tab: BrowserTab) -> List<Hen> {
  var sayers = List<Text>()
  for part in ["#night", ".hutch"] {
    for place, name in tab.texts(css("{part} > .name")) {
      nest = "{part} > :nth-child({place + 1} of .nest)"
      if tab.texts(css("{nest} .complaint")).has(complaint) { sayers.push(name) }
    }
  }

  Hen.all.filter(hen => sayers.has(hen.label))
}

test "the night's tip answers all that the nests say, in order, and nothing else" with test_tabs {
  set_time_limit(120s)
  tab = open_game(Game(1))
  for seed in 0..40 {
    game = troubled_night(seed).game()
    show_game(tab, game)
    var due = List<Text>()
    (sore, rivals) = (nests_saying("sore", tab), nests_saying("at odds", tab))
    if not sore.is_empty() { due.push("{are_sore(sore)}. {how_to_heal}") }
    for hen in nests_saying("in the pen", tab) {
      due.push("{hen.label} won't lay until you open the gate.")
    }

    if not rivals.is_empty() {
      due.push("A quarrel kept {names(rivals)} off the nest. {how_to_settle}")
    }

    if tab.texts(css(".complaint")).any(it => it is "hungry" | "no bath" | "ruffled" | "too late") {
      due.push("The day ran out. There's a spare dish in the shed.")
    }

    expect text_of(tab, ".guide p") == due.join(" ")
  }
}

test "the first day's advice asks for a peaceful night" with test_tabs {
  tab = open_game(Game(1))
  expect text_of(tab, ".guide p").contains("a full basket on a peaceful night brings a new hen")
}

fn advice_on(tab: BrowserTab) -> List<Text> { tab.texts(css(".guide strong, .guide p")) }

// At dawn on day 2 Olive is in the pen, and has lost stare-downs that nobody saw to these hens.
fn olive_stared_down_by(winners: [Hen]) -> Save {
  var save = Save(second_morning())
  losses = winners.map(winner => Encounter { winner, loser: :olive, manner: :stare_down, day: 2 })
  save.add_results(losses)
  save
}

test "a newcomer's rivals are counted if she has four, and named if she has three" with test_tabs {
  has_met_pepper = each(false, true)
  winners = if has_met_pepper { Hen.all[..3] } else { Hen.all[..2] }
  whom = if has_met_pepper { "Ruby, Juniper and Button" } else { "4 hens" }
  expect advice_on(open_game(olive_stared_down_by(winners).game())) == [
    "Olive is in the pen, and would squabble with {whom}.",
    "Hens can settle things harmlessly through the wire. Drag a bath or a dish up to the fence to bring them over, or open the gate and let them have it out.",
  ]
}

test "once a newcomer has no rival, the tip says when to open the gate" with test_tabs {
  (minute, when) = each((0, "now"), (bedtime, "in the morning"))
  tab = open_game(Save { ..olive_stared_down_by(Hen.all[..6]), minute }.game())
  expect advice_on(tab) == [
    "Olive isn't at odds with anyone.",
    "You can open the gate {when}. There's a spare dish in the shed.",
  ]
}

test "with nothing left to lay out and no red line, the yard is ready for her" with test_tabs {
  var game = olive_stared_down_by(Hen.all[..6]).game()
  game.move(game.yard.all_of(:bath)[0].id, Point(500, 600))
  _ = game.place(:dish, Point(780, 400))
  _ = game.place(:bath, Point(50, 235))
  _ = game.place(:perch, Point(300, 420))
  game.move(game.yard.all_of(:dish)[1].id, Point(160, 600))
  tab = open_game(game)
  expect tab.count(css(".rivalry")) == 0
  expect ["Add dish", "Add dust bath", "Add perch"].all(label => tab.is_disabled(label))
  expect text_of(tab, ".guide p") == "You can open the gate now. The yard is ready for her."
}

test "on a quiet day the tip is about a red line, for as long as there is one" with test_tabs {
  var game = flock_of(6, day: 2).game()
  expect advice_on(open_game(game)) == [
    "Nobody has a score to settle.",
    "Two things joined by a red line can't be used at once, so move them apart or put a screen between.",
  ]

  game.move(game.yard.all_of(:bath)[0].id, Point(700, 560))
  expect advice_on(open_game(game)) == ["Nobody has a score to settle.", "Watch the basket fill."]
}

test "a hen who wanted for nothing was too late, and the tip blames a squabble or the walks"
    with test_tabs {
  var save = night_of(6, eggless: [:ruby])
  save.yard.move(save.yard.all_of(:bath)[0].id, Point(700, 560))
  has_squabble = each(false, true)
  if has_squabble {
    encounter = Encounter { winner: :duchess, loser: :button, day: 1 }
    save.add_meeting(encounter, :rematch, Point(400, 400))
  }

  tab = open_game(save.game())
  expect text_of(tab, ".headline") == "1 empty nest" and nests_saying("too late", tab) == [:ruby]
  expect tab.texts(css(".complaint")) == ["too late"]
  cause = if has_squabble {
    "Each squabble cost two hens time on a perch."
  } else {
    "The day ran out."
  }

  expect text_of(tab, ".guide p")
    == "{cause} Shorter walks between the coop, the dishes and the baths would help."
}

test "the tip says how a feud ends, until one of its hens is put in the pen" with test_tabs {
  tab = open_game(flock_of(6, pepper_wants_a_rematch(), day: 2).game())
  expect text_of(tab, ".guide p")
    == "In a circle, each rematch gives a watcher ideas, and the feud goes round. It ends when a screen hides one from her."
  for label in ["Pepper", "Put her in the pen"] { tab.click(label) }
  expect text_of(tab, ".guide p")
    == "She won't lay there, but she can settle things harmlessly through the wire."
  expect text_of(tab, ".pen")
    == "She's in the pen, and won't eat, bathe, preen or lay until she's back."
}
