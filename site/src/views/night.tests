import test_tabs { css, open_tab }
import ../driving { numbers_in, open_game, text_of }
import ../rules/game { Game }

with test_tabs

test "the hens roost in order, and an arrow shows where their circle was cut" {
  tab = open_tab("/")
  tab.click("To night")
  expect tab.texts(css("#night .name"))
    == ["Duchess", "Ruby", "Marigold", "Pepper", "Juniper", "Button"]
  expect tab.count(css(".upset")) == 1
  expect tab.attribute(css(".upset"), "aria-label") == "Pepper beats Ruby"
  expect tab.count(css(".nest .shell")) == 6 and tab.count(css(".pose-asleep")) == 6
  expect text_of(tab, ".headline") == "A full basket"
}

test "an empty nest says what its hen went without" {
  var game = Game(1)
  game.put_away(game.yard.all_of(:bath)[0].id)
  tab = open_game(game)
  tab.click("To night")
  expect tab.texts(css(".complaint")) == List.filled(6, "no bath")
  expect tab.count(css(".nest .shell")) == 0 and text_of(tab, ".headline") == "6 empty nests"
}

test "the arrow runs from Pepper back to Ruby, and each egg is its own hen's" {
  tab = open_tab("/")
  tab.click("To night")
  path = numbers_in(tab, css(".upset"), "d")
  expect path[0].is_near(numbers_in(tab, css("#night .name", text: "Pepper"), "x")[0], 20)
  expect path[6].is_near(numbers_in(tab, css("#night .name", text: "Ruby"), "x")[0], 20)
  for place, name in tab.texts(css("#night .name")) {
    expect tab.count(css(":nth-child({place + 1} of .nest) .hen-{name.lower_ascii()}")) == 1
  }
}
