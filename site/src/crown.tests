// What the page shows of the top hen.
import test_tabs { BrowserTab, css, open_tab, wait }
import ./helpers/birds { standing }
import ./helpers/games { second_morning, stage_contest }
import ./helpers/results { ladder, large_flock, results_of, society_with }
import ./helpers/saves { Save, flock_of, night_of }
import ./helpers/tabs {
  is_inside, numbers_in, open_dozen, open_game, saved_game, show_game, text_of,
}
import ./rules/bird { Bird, Status }
import ./rules/encounters { Encounter, Ledger }
import ./rules/game { Game, bedtime }
import ./rules/geometry { Point }
import ./rules/hens { Hen }
import ./rules/society { Society }

with test_tabs

// The hens who are drawn with a crown in one part of the page, once for each crown.
fn crowned_in(tab: BrowserTab, part: Str) -> List<Hen> {
  Hen.all.flat_map(hen => List.filled(tab.count(css("{part} .hen-{hen.name} .crown")), hen))
}

// The chart, the list and each hen's page all name just these hens.
fn expect_notebook_crowns(tab: BrowserTab, hens: [Hen]) {
  labels = hens.map(hen => "{hen.label}")
  tab.click("Ranking")
  expect crowned_in(tab, "#chart") == hens
  tab.click("Hens")
  expect crowned_in(tab, ".roster") == hens
  expect tab.texts(css(".who[aria-describedby='top-hen']")) == labels
  expect tab.texts(css(".who + #top-hen.sr-only")) == List<Text>.filled(hens.size, "Top hen")
  for name in tab.texts(css(".who")) {
    tab.click(name)
    expect tab.has_text(css(".notebook"), "Top hen") == labels.has(name)
    expect tab.count(css(".profile .crown")) == Int(labels.has(name))
    tab.click("All hens")
  }
}

test "in a new game Duchess alone wears the crown, by day and on the roost" {
  set_time_limit(120s)
  tab = open_tab("/")
  expect crowned_in(tab, "#yard") == [:duchess]
  expect_notebook_crowns(tab, [:duchess])
  tab.click("To night")
  expect crowned_in(tab, "#night") == [:duchess] and tab.count(css(".pose-asleep .crown")) == 1
}

test "she keeps it in the pen and asleep in the hutch, sore or not" {
  set_time_limit(120s)
  var save = Save(Game(1))
  save.bird(:duchess).patches = each(0, 2)
  tab = open_game(save.game())
  for label in ["Duchess", "Put her in the pen"] { tab.click(label) }
  expect crowned_in(tab, "#yard") == [:duchess]
  tab.click("To night")
  expect crowned_in(tab, "#night") == [:duchess]
  expect tab.count(css(".hutch .pose-asleep .crown")) == 1
  expect_notebook_crowns(tab, [:duchess])
}

// On day 2 Olive is in the pen, and has stared these hens down. She's too weak to do that in play.
fn olive_has_stared_down(losers: [Hen]) -> Game {
  var save = Save(second_morning())
  save.put(standing(:duchess, Point(400, 400), is_content: true))
  for loser in losers {
    encounter = Encounter { winner: :olive, loser, manner: :stare_down, day: 2 }
    save.add_results([encounter])
    save.add_meeting(encounter, :first_meeting, Point(820, 400))
  }

  save.game()
}

test "Duchess keeps it when a stranger shares her row, and when she then beats her" {
  set_time_limit(120s)
  var game = olive_has_stared_down([:marigold])
  have_met = each(false, true)
  if have_met { stage_contest(edit game, :duchess, :olive) }
  tab = open_game(game)
  expect (row_of(tab, "Olive") == row_of(tab, "Duchess")) == not have_met
  expect crowned_in(tab, "#yard") == [:duchess]
  expect_notebook_crowns(tab, [:duchess])
}

fn row_of(tab: BrowserTab, name: Str) -> F64 {
  numbers_in(tab, css(".node", text: name), "transform")[1]
}

test "Olive takes it through the fence, and Duchess has the warm end without it" {
  set_time_limit(120s)
  tab = open_game(olive_has_stared_down([:marigold]))
  tab.click("Duchess")
  expect tab.is_visible("Top hen")
  game = olive_has_stared_down([:marigold, :duchess])
  show_game(tab, game)
  expect text_of(tab, ".profile h2") == "Duchess" and not tab.is_visible("Top hen")
  expect crowned_in(tab, "#yard") == [:olive] and tab.is_visible("Open the gate")
  tab.click("Diary")
  expect tab.texts(css(".journal p")) == [
    "Olive stared Duchess down through the fence.",
    "Olive stared Marigold down through the fence.",
    "Olive the Olive Egger arrived in the pen.",
  ]

  tab.reload()
  expect crowned_in(tab, "#yard") == [:olive]
  expect_notebook_crowns(tab, [:olive])
  show_game(tab, Save { ..Save(game), minute: bedtime }.game())
  tab.click("To night")
  expect tab.texts(css("#night .name"))[0] == "Duchess" and crowned_in(tab, "#night") == [:olive]
  expect_notebook_crowns(tab, [:olive])
}

test "a newcomer whose only result is a win over Duchess wears it in the hutch" {
  tab = open_game(Save { ..Save(olive_has_stared_down([:duchess])), minute: bedtime }.game())
  tab.click("To night")
  expect crowned_in(tab, "#night") == [:olive] and crowned_in(tab, ".hutch") == [:olive]
}

test "in play it goes to the winner in the very minute, with nothing more in the diary" {
  (seed, winner, loser) = each((1, Hen.duchess, Hen.cocoa), (2, Hen.cocoa, Hen.duchess))
  var save = flock_of(8, Society.settled(Hen.all[..7]), asleep_for: 60, seed: seed)
  save.put(standing(:duchess, Point(780, 400), is_content: true))
  save.put(Bird { ..standing(:cocoa, Point(862, 400), is_content: true), status: :newcomer })
  tab = open_game(save.game())
  expect crowned_in(tab, "main") == [:duchess, :duchess]
  tab.click("Let them out")
  wait(90ms)
  expect crowned_in(tab, "main") == [winner, winner]
  expect saved_game(tab).minute == 1 and saved_game(tab).bird(:cocoa)?.status == :newcomer
  tab.reload()
  tab.click("Diary")
  expect crowned_in(tab, "main") == [winner]
  expect tab.texts(css(".journal p"))
    == ["{winner.label} stared {loser.label} down through the fence."]
}

// The one crown in this part of the page is whole, and touches none of its words.
fn expect_crown_clear(tab: BrowserTab, part: Str) {
  crown = tab.bounding_box(css("{part} .crown"))
  words = tab.bounding_boxes(css("{part} text"))
  expect is_inside(crown, tab.bounding_box(css(part)))
  expect not words.is_empty() and words.filter(it => it.overlaps(crown)) == []
}

test "a save of twelve opens with the crown on Cocoa, uncut and clear of every name" {
  set_time_limit(120s)
  others = Hen.all.filter(hen => hen != :cocoa)
  below = each(ladder(others), large_flock(0), Society.settled(Hen.all).results)
  var save = night_of(12)
  save.set_results(
    below.encounters.filter(it => not it.involves(:cocoa))
      + others.map(loser => Encounter { winner: :cocoa, loser })
  )

  tab = open_game(save.game())
  for width in [1280, 390] {
    tab.resize(width, 800)
    for part in ["#chart", "#night"] {
      expect crowned_in(tab, part) == [:cocoa]
      expect_crown_clear(tab, part)
    }

    picture = tab.bounding_box(css("#chart .hen-cocoa"))
    for frame in [css("#chart"), css("[role='tabpanel']")] {
      expect is_inside(picture, tab.bounding_box(frame))
    }
  }
}

test "when she sits up with a quarrel, her Hmph is clear of the crown" {
  set_time_limit(120s)
  var save = night_of(each(6, 12), society_with(results_of([(:marigold, :pepper)])))
  save.bird(:marigold).status = each(Status.in_run, Status.resting)
  tab = open_game(save.game())
  expect tab.count(css(".pose-glaring .crown")) == 1
  for width in [1280, 390] {
    tab.resize(width, 800)
    expect_crown_clear(tab, "#night")
  }
}

test "in the yard, where hens cross each other's names, the names are painted over the crown" {
  tab = open_tab("/")
  expect tab.count(css("#yard > :has(.crown) ~ .names .name")) == 6
}

const why_no_crown = "Nobody wears the crown, since a circle is at the top."

test "with a circle at the top nobody wears it anywhere, and the chart says why" {
  set_time_limit(120s)
  society = Society.settled(Hen.all)
  birds = Hen.all.map(hen => standing(hen, Point(400, 400), is_content: true))
  tab = open_game(Save { ..flock_of(12, society), birds }.game())
  expect tab.count(css(".yard-hen")) == 12 and crowned_in(tab, "main") == []
  expect tab.is_visible(why_no_crown)
  show_game(tab, night_of(12, society).game())
  expect tab.count(css("#night .name")) == 12 and crowned_in(tab, "main") == []
  expect_notebook_crowns(tab, [])
}

test "no circle is blamed if it's lower down, or if the chart is empty" {
  expect not open_tab("/").is_visible(why_no_crown)
  tab = open_dozen(Ledger())
  expect crowned_in(tab, "main") == [] and not tab.is_visible(why_no_crown)
}
