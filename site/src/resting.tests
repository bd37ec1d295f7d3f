// What the page shows of a hen who rests in the pen.
import test_tabs { BrowserTab, css, open_tab }
import ./helpers/games {
  all_six_have_laid, olive_after_losses, pass_time, pepper_rests_from_marigold, second_morning,
}
import ./helpers/saves { Save, flock_of, night_of }
import ./helpers/tabs { condition_of, list_hens, open_game, saved_game, text_of }
import ./rules/game { Game, bedtime, nightfall }
import ./rules/geometry { Point }
import ./rules/hens { Hen }
import ./rules/society { Society }

with test_tabs

const pen_button = "Put her in the pen"

fn study(tab: BrowserTab, name: Str) {
  list_hens(tab)
  tab.click(name)
}

fn put_in_pen(tab: BrowserTab, name: Str) {
  study(tab, name)
  tab.click(pen_button)
}

test "a hen is put in the pen from her page, and let back by the gate" {
  tab = open_game(Game(1))
  expect tab.count(css(".yard-hen")) == 0 and not tab.is_visible("Open the gate")
  put_in_pen(tab, "Ruby")
  expect tab.texts(css("#yard .name")) == ["Ruby"] and tab.count(css(".bubble")) == 0
  expect not tab.is_visible(pen_button) and tab.count(css(".needs")) == 1
  expect text_of(tab, ".guide strong")
    == "Ruby is in the pen. She isn't sore, and isn't at odds with anyone."
  expect text_of(tab, ".guide p") == "She won't lay there. You can open the gate now."
  expect text_of(tab, ".basket p") == "0 of 6 eggs today"
    and condition_of(tab, :ruby) == "in the pen"
  tab.click("Open the gate")
  tab.click("Diary")
  expect tab.texts(css(".journal p"))
    == ["Ruby came in through the gate.", "Ruby was put in the pen."]
}

test "the advice says that she's sore, and so does the list of hens" {
  tab = open_game(olive_after_losses(3))
  put_in_pen(tab, "Olive")
  expect text_of(tab, ".guide strong")
    == "Olive is in the pen. She's sore, and isn't at odds with anyone."
  expect text_of(tab, ".guide p").ends_with("or all of them if she sleeps in the hutch.")
  expect condition_of(tab, :olive) == "sore, in the pen"
}

test "the advice names each hen that she's at odds with, though that troubles none of them" {
  tab = open_game(pepper_rests_from_marigold(Point(200, 300)))
  expect text_of(tab, ".guide strong")
    == "Pepper is in the pen. She isn't sore, and is at odds with Marigold."
  expect [Hen.duchess, :marigold, :pepper].map(hen => condition_of(tab, hen))
    == ["has laid", "content", "in the pen"]

  crowded = open_game(flock_of(6, Society()).game())
  put_in_pen(crowded, "Ruby")
  expect text_of(crowded, ".guide strong")
    .ends_with("at odds with Duchess, Marigold, Pepper, Juniper and Button.")
}

test "the button works only while the pen is empty and the gate isn't shut, and says why not" {
  var game = second_morning()
  is_taken = each(false, true)
  if not is_taken { game.open_gate() }
  minute = each(0, bedtime - 10, bedtime, nightfall)
  pass_time(edit game, minute)
  tab = open_game(game)
  tab.click("Duchess")
  why: List<Text> = if minute >= bedtime {
    ["The gate is shut for the night."]
  } else if is_taken {
    ["The pen is taken."]
  } else {
    []
  }

  expect tab.texts(css(".pen span")) == why and tab.is_disabled(pen_button) == (why != [])
}

test "a newcomer's page has no such button until she has moved in" {
  tab = open_game(second_morning())
  study(tab, "Olive")
  expect text_of(tab, ".profile h2") == "Olive" and not tab.is_visible(pen_button)
  tab.click("Open the gate")
  expect not tab.is_disabled(pen_button)
}

test "a hen who's put in the pen in one tab takes the pen in the other" {
  first = open_tab("/")
  second = open_tab("/")
  second.click("Duchess")
  put_in_pen(first, "Ruby")
  expect second.is_disabled(pen_button) and second.is_visible("The pen is taken.")
  second.click("Open the gate")
  second.click(pen_button)
  expect first.is_disabled(pen_button) and saved_game(first).bird_in_pen()?.hen == :duchess
}

fn on_roost(tab: BrowserTab) -> List<Text> { tab.texts(css("#night > .name")) }

fn verdict(tab: BrowserTab) -> List<Text> { tab.texts(css(".headline, .guide strong")) }

test "a hen who spends the day in the pen sleeps apart, over an empty nest, and is there next day" {
  set_time_limit(120s)
  tab = open_game(Game(1))
  put_in_pen(tab, "Ruby")
  tab.click("To night")
  expect text_of(tab, ".basket p") == "5 of 6 eggs today"
  expect verdict(tab) == ["1 empty nest", "Ruby didn't lay."]
  expect text_of(tab, ".guide p") == "Ruby won't lay until you open the gate."
  expect on_roost(tab) == ["Duchess", "Marigold", "Pepper", "Juniper", "Button"]
  expect tab.count(css(".upset")) == 0 and tab.count(css(".hutch .no-egg")) == 1
  expect tab.texts(css(".hutch text")) == ["Ruby", "in the pen"]
  tab.click("Ranking")
  expect tab.count(css("#chart .arrow")) == 15
  expect tab.is_visible("A circle: Marigold beats Pepper, who beats Ruby, who beats Marigold.")
  tab.click("Next morning")
  tab.reload()
  expect text_of(tab, ".guide strong").starts_with("Ruby is in the pen.")
  expect text_of(tab, ".time") == "Day 2 6:00 am" and saved_game(tab).birds.size == 6
}

test "without Marigold, Pepper roosts ahead of Ruby" {
  var game = Game(1)
  game.put_in_pen(:marigold)
  game.finish_day()
  expect on_roost(open_game(game)) == ["Duchess", "Pepper", "Ruby", "Juniper", "Button"]
}

test "a sore hen's nest in the hutch says so first, and the tip says how she can heal" {
  var game = olive_after_losses(3)
  game.put_in_pen(:olive)
  game.finish_day()
  tab = open_game(game)
  expect tab.texts(css(".hutch .complaint")) == ["sore", "in the pen"]
  expect tab.count(css(".hutch .patch")) == 3
  expect text_of(tab, ".guide p").starts_with("Olive is sore. After a day without losing")
}

test "a hen who has laid keeps her egg in the hutch, but the newcomer waits until she's back" {
  var game = all_six_have_laid()
  game.put_in_pen(:ruby)
  pass_time(edit game, bedtime - 10)
  tab = open_game(game)
  expect text_of(tab, ".basket p") == "6 of 6 eggs today" and tab.count(css(".alert")) == 0
  is_let_back = each(false, true)
  if is_let_back { tab.click("Open the gate") }
  tab.click("To night")
  expect verdict(tab) == [
    "A full basket",
    if is_let_back {
      "Every hen laid, and word has got round."
    } else {
      "Ruby is spending the night in the hutch."
    },
  ]
  expect on_roost(tab).has("Ruby") == is_let_back and tab.count(css(".nest .shell")) == 6
  expect tab.count(css(".hutch .nest .hen-ruby")) == Int(not is_let_back)
  tab.click("Next morning")
  expect (saved_game(tab).bird(:olive)?.status == :newcomer) == is_let_back
}

test "a newcomer sleeps in the hutch, with no nest or Hmph, and the basket doesn't count her" {
  tab = open_game(Game(1))
  for label in ["To night", "Next morning", "To night"] { tab.click(label) }
  expect not saved_game(tab).rivals_of(:olive).is_empty()
  expect verdict(tab) == ["A full basket", "Olive is spending the night in the hutch."]
  expect tab.texts(css(".hutch text")) == ["Olive"] and on_roost(tab).size == 6
  expect tab.count(css(".hutch .hen-olive.pose-asleep")) == 1
  expect tab.count(css(".hutch .nest")) == 0 and tab.count(css(".nest .shell")) == 6
  expect text_of(tab, ".basket p") == "6 of 6 eggs today"
}

test "twelve eggs in peace aren't the ending while a hen is in the hutch" {
  var save = night_of(12, Society.settled(Hen.all))
  save.bird(:ruby).status = :resting
  tab = open_game(save.game())
  expect verdict(tab) == ["A full basket", "Ruby is spending the night in the hutch."]
  expect text_of(tab, ".guide p")
    == "The eggs still count, but the pen has to be empty for a perfect dozen."
  expect text_of(tab, ".basket p") == "12 of 12 eggs today" and on_roost(tab).size == 11
}

test "a quarrel with the hen in the hutch spoils a full basket" {
  var game = pepper_rests_from_marigold(Point(200, 300))
  pass_time(edit game, 610)

  // Marigold is off to lay, and bedtime comes before the two can meet at the fence.
  game = Save { ..Save(game), minute: bedtime }.game()
  game.finish_day()
  tab = open_game(game)
  expect verdict(tab)
    == ["A full basket, but a quarrel", "Every hen laid, but Marigold and Pepper are at odds."]
  expect tab.count(css(".grudge")) == 2 and tab.count(css(".hutch .grudge")) == 1
}
