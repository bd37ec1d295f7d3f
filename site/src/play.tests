import json
import test_tabs { becomes_true, css, open_blank_tab, open_tab, wait }
import ./driving { open_game, text_of }
import ./rules/eggs { Egg }
import ./rules/saves { Save, first_night }

with test_tabs

test "the game is there after a reload" {
  tab = open_tab("/")
  tab.click("To night")
  tab.reload()
  expect text_of(tab, ".time") == "Day 1 8:00 pm"
  expect text_of(tab, ".basket p") == "6 of 6 eggs today"
}

test "an egg that has just been laid is there after a reload" {
  tab = open_game(Game(1))
  tab.set_frame_rate(4)
  tab.click("Let them out")
  expect becomes_true(30s, () => tab.count(css(".egg")) == 1)
  tab.reload()
  expect text_of(tab, ".basket p") == "1 of 6 eggs today"
}

test "of two tabs that play at once, one stops and follows the other" {
  first = open_tab("/")
  second = open_tab("/")
  first.click("Play")
  wait(1s)
  second.click("Play")
  wait(4s)
  expect first.is_visible("Pause") and second.is_visible("Play")
  first.click("To night")
  expect text_of(second, ".basket p") == "6 of 6 eggs today"
}

test "a save that can't be read gives a new game" {
  tab = open_blank_tab()
  tab.store(:local, "game", "feathers")
  tab.visit("/")
  expect text_of(tab, ".time") == "Day 1 8:00 am"
}

test "a save with a forged egg gives a new game" {
  var forged = Save(first_night())
  forged.eggs.laid.push(each(Egg { hen: :damson, day: 1 }, Egg { hen: :ruby, day: 2 }))
  tab = open_blank_tab()
  tab.store(:local, "game", json.encode(forged))
  tab.visit("/")
  expect text_of(tab, ".time") == "Day 1 8:00 am"
  expect text_of(tab, ".basket p") == "0 of 6 eggs today"
}
