import json
import test_tabs { BrowserTab, becomes_true, css, open_blank_tab, open_tab, role, wait }
import ./helpers/games { first_night, olive_meets_duchess }
import ./helpers/saves { Save }
import ./helpers/tabs { open_game, saved_game, store_save, text_of }
import ./rules/eggs { Egg }
import ./words

with test_tabs

test "the game is there after a reload" {
  tab = open_tab("/")
  tab.click("To night")
  tab.reload()
  expect text_of(tab, ".time") == "Day 1 8:00 pm"
  expect text_of(tab, ".basket p") == "6 of 6 eggs today"
}

test "an egg that has just been laid is there after a reload" {
  tab = open_game(Game(1))
  tab.set_frame_rate(4)
  tab.click("Let them out")
  expect becomes_true(30s, () => tab.count(css(".egg")) == 1)
  tab.reload()
  expect text_of(tab, ".basket p") == "1 of 6 eggs today"
}

test "all through a day, the save has the whole diary, and is less than an hour behind" {
  set_time_limit(120s)
  tab = open_game(olive_meets_duchess())
  tab.set_frame_rate(8)
  for label in ["Diary", "Fast", "Play"] { tab.click(label) }
  while tab.is_visible("Pause") {
    wait(125ms)
    kept = saved_game(tab)
    expect kept.diary.size == tab.count(css(".journal li"))
    shown = text_of(tab, ".time span")
    expect any lag in 0..60 { words.time_of_day(kept.minute + lag) == shown }
  }

  expect saved_game(tab).is_night()
}

fn all_that_shows(tab: BrowserTab) -> List<Text?> {
  fixtures = List.filled_by(
    tab.count(css(".handle")),
    index => tab.attribute(css(":nth-child({index + 1} of .handle)"), "d"),
  )
  fixtures + [".time", ".guide", ".tray"].map(part => some(text_of(tab, part)))
}

test "each thing that the keeper does is saved at once" {
  tab = open_game(first_night())
  tab.click("Ruby")
  follower = open_tab("/")
  for step in [
    "Next morning", "Open the gate", "Put her in the pen", "Add screen", "left", "t", "Turn",
    "Put away", "Add dish", "delete", "To night",
  ] {
    before = all_that_shows(tab)
    if step == step.lower_ascii() { tab.press(step) } else { tab.click(step) }
    expect all_that_shows(tab) != before and all_that_shows(follower) == all_that_shows(tab)
  }
}

test "of two tabs that play at once, one stops and follows the other" {
  first = open_tab("/")
  second = open_tab("/")
  first.click("Play")
  wait(1s)
  second.click("Play")
  wait(4s)
  expect first.is_visible("Pause") and second.is_visible("Play")
  first.click("To night")
  expect text_of(second, ".basket p") == "6 of 6 eggs today"
}

test "a save that can't be read gives a new game, and a warning" {
  tab = open_blank_tab()
  store_save(tab, "feathers")
  tab.visit("/")
  expect text_of(tab, ".time") == "Day 1 8:00 am"
  expect tab.texts(role(:alert))
    == ["Your saved game couldn't be read. If you play on, the game shown here will replace it."]
}

test "a save with a forged egg gives a new game" {
  var forged = Save(first_night())
  forged.eggs.laid.push(each(Egg { hen: :damson, day: 1 }, Egg { hen: :ruby, day: 2 }))
  tab = open_blank_tab()
  store_save(tab, json.encode(forged))
  tab.visit("/")
  expect text_of(tab, ".time") == "Day 1 8:00 am"
  expect text_of(tab, ".basket p") == "0 of 6 eggs today"
}

test "the page warns just while playing on would replace a save that it couldn't read" {
  honest = json.encode(first_night())
  text = each(
    honest,
    "\{}",
    honest.first_bytes(2000),
    honest.replace("duchess", "empress"),
    honest.replace(`"patches":0`, `"patches":5`),
    honest.replace(`"is_resting":false`, `"is_resting":true`),
    json.encode(Save { ..Save(first_night()), day: 0 }),
  )
  tab = open_tab("/")
  expect tab.count(css(".alert")) == 0
  store_save(tab, text)
  if each(false, true) { tab.reload() }
  expect tab.count(css(".alert")) == Int(text != honest) and tab.stored(:local, "game") == text
  tab.press("n")
  expect tab.count(css(".alert")) == 0
  expect text == honest or tab.stored(:local, "game.unread") == text
}
