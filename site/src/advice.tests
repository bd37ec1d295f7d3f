import test_tabs { css }
import ./driving { olive_meets_duchess, open_game, text_of }
import ./rules/bird { Bird }
import ./rules/diary { Entry }
import ./rules/eggs { Egg }
import ./rules/saves { Save }
import ./rules/society { Occasion, Society }

test "a newcomer is announced, introduced at the fence and let in to a yard that has too little"
    with test_tabs {
  tab = open_game(Game(12))
  tab.click("To night")
  expect text_of(tab, ".guide p")
    == "A neighbor is bringing you Olive the Olive Egger in the morning."
  tab.click("Next morning")
  expect text_of(tab, ".guide strong") == "Olive is in the pen, and would squabble with 6 hens."
  expect tab.is_visible("Olive hasn't met anyone yet.")
  for _ in 0..13 { tab.press_in(css("#fixture-3"), "right") }
  for label in ["To night", "Next morning"] { tab.click(label) }
  expect tab.count(css(".node")) == 7 and text_of(tab, ".basket p") == "0 of 6 eggs today"
  for label in ["Add dust bath", "Add perch", "Open the gate", "To night"] { tab.click(label) }
  expect tab.texts(css("#night .name")).has("Olive") and not tab.is_visible("Open the gate")
  expect text_of(tab, ".basket p") == "4 of 7 eggs today" and tab.count(css(".no-egg")) == 3
  expect tab.count(css(".grudge")) == 2 and tab.count(css(".complaint", text: "at odds")) == 2
  expect text_of(tab, ".guide strong") == "Juniper, Button and Olive didn't lay."
  expect text_of(tab, ".guide p").ends_with("There's a spare dish in the shed.")
}

test "a rematch is put down to the hen who lost last time" {
  var save = Save(Game(1)), society = Society.settled(Hen.all[..6].filter(hen => hen != :ruby))
  for hen in [Hen.duchess, :pepper, :juniper, :button] { _ = society.meet(hen, :ruby, Occasion {}) }
  _ = society.meet(:ruby, :marigold, Occasion { onlookers: [:pepper] })
  save.set_society(society)
  expect for_game(save.game()).news == "Pepper saw Marigold lose, and wants a rematch."
}

expect for_game(olive_meets_duchess()).news == "Olive and Marigold have yet to settle who's boss."

test "empty nests are explained by what was left in the shed" {
  var game = Game(1)
  game.put_away(game.yard.all_of(:bath)[0].id)
  game.finish_day()
  expect for_game(game).tip == "The day ran out. There's a spare dust bath in the shed."
}

test "the ending adds up the days, eggs and squabbles" with test_tabs {
  var save = Save { ..Save(olive_meets_duchess()), day: 9, minute: 840 }
  save.birds = Hen.all.map(hen => Bird.asleep(hen, 0))
  save.eggs.laid = [Egg { hen: :ruby, day: 8 }] + Hen.all.map(hen => Egg { hen, day: 9 })
  save.diary += Hen.all.map(hen => Entry { minute: 600, happening: :laid(hen) })
  tab = open_game(save.game())
  expect text_of(tab, ".headline") == "A perfect dozen!"
  expect text_of(tab, ".guide p").starts_with("In 9 days you've had 13 eggs and 1 squabble.")
  tab.click("Next morning")
  expect text_of(tab, ".basket p") == "0 of 12 eggs today" and not tab.is_visible("Open the gate")
}
