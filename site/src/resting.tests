// What the page shows of a hen who rests in the pen.
import test_tabs { BrowserTab, css, open_tab }
import ./driving { open_game, saved_game, text_of }
import ./rules/game { Game, bedtime, nightfall }
import ./rules/geometry { Point }
import ./rules/saves { Save, first_night }
import ./rules/scenes { olive_after_losses, pass_time, pepper_rests_from_marigold }

with test_tabs

const pen_button = "Put her in the pen"

fn list_hens(tab: BrowserTab) {
  tab.click(if tab.is_visible("All hens") { "All hens" } else { "Hens" })
}

fn study(tab: BrowserTab, name: Str) {
  list_hens(tab)
  tab.click(name)
}

fn put_in_pen(tab: BrowserTab, name: Str) {
  study(tab, name)
  tab.click(pen_button)
}

fn conditions(tab: BrowserTab) -> List<Text> {
  list_hens(tab)
  tab.texts(css(".roster tbody td:nth-child(2)"))
}

test "a hen is put in the pen from her page, and let back by the gate" {
  tab = open_game(Game(1))
  expect tab.count(css(".yard-hen")) == 0 and not tab.is_visible("Open the gate")
  put_in_pen(tab, "Ruby")
  expect tab.texts(css("#yard .name")) == ["Ruby"] and tab.count(css(".bubble")) == 0
  expect not tab.is_visible(pen_button) and tab.count(css(".needs")) == 1
  expect text_of(tab, ".guide strong")
    == "Ruby is in the pen. She isn't sore, and isn't at odds with anyone."
  expect text_of(tab, ".guide p") == "She won't lay there. You can open the gate now."
  expect text_of(tab, ".basket p") == "0 of 6 eggs today" and conditions(tab)[3] == "in the pen"
  tab.click("Open the gate")
  tab.click("Diary")
  expect tab.texts(css(".journal p"))
    == ["Ruby came in through the gate.", "Ruby was put in the pen."]
}

test "the advice says that she's sore, and so does the list of hens" {
  tab = open_game(olive_after_losses(3))
  put_in_pen(tab, "Olive")
  expect text_of(tab, ".guide strong")
    == "Olive is in the pen. She's sore, and isn't at odds with anyone."
  expect text_of(tab, ".guide p").ends_with("or all of them if she sleeps in the hutch.")
  expect conditions(tab)[6] == "sore, in the pen"
}

test "the advice names each hen that she's at odds with, though that troubles none of them" {
  tab = open_game(pepper_rests_from_marigold(Point(200, 300)))
  expect text_of(tab, ".guide strong")
    == "Pepper is in the pen. She isn't sore, and is at odds with Marigold."
  expect conditions(tab)[..3] == ["has laid", "content", "in the pen"]

  var strangers = Save(Game(1))
  strangers.set_results([])
  crowded = open_game(strangers.game())
  put_in_pen(crowded, "Ruby")
  expect text_of(crowded, ".guide strong")
    .ends_with("at odds with Duchess, Marigold, Pepper, Juniper and Button.")
}

test "the button works only while the pen is empty and the gate isn't shut, and says why not" {
  var game = first_night()
  game.begin_next_day()
  is_taken = each(false, true)
  if not is_taken { game.open_gate() }
  minute = each(0, bedtime - 10, bedtime, nightfall)
  pass_time(edit game, minute)
  tab = open_game(game)
  study(tab, "Duchess")
  why: List<Text> = if minute >= bedtime {
    ["The gate is shut for the night."]
  } else if is_taken {
    ["The pen is taken."]
  } else {
    []
  }

  expect tab.texts(css(".pen span")) == why and tab.is_disabled(pen_button) == (why != [])
  study(tab, "Olive")
  expect tab.is_visible(pen_button) == not is_taken
}

test "a hen who's put in the pen in one tab takes the pen in the other" {
  first = open_tab("/")
  second = open_tab("/")
  second.click("Duchess")
  put_in_pen(first, "Ruby")
  expect second.is_disabled(pen_button) and second.is_visible("The pen is taken.")
  second.click("Open the gate")
  second.click(pen_button)
  expect first.is_disabled(pen_button) and saved_game(first).hen_in_pen() == :duchess
}
