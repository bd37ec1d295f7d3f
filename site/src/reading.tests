import test_tabs { css, open_tab }
import ./driving { olive_meets_duchess, open_game, text_of }
import ./rules/saves { Save }
import ./rules/society { Occasion }

with test_tabs

test "the table counts each hen's wins and eggs" {
  tab = open_tab("/")
  for label in ["To night", "Next morning", "Hens"] { tab.click(label) }
  expect tab.texts(css("td.beats")) == ["5", "3", "3", "3", "1", "0", "0"]
  expect tab.texts(css("td.eggs")) == ["1", "1", "1", "1", "1", "1", "0"]
  expect tab.is_visible("in the pen")
  expect tab.bounding_box(css(".roster table")).width <= tab.bounding_box(css(".roster")).width
}

test "a hen's page, opened from the chart, says whom she challenges and whom she yields to" {
  tab = open_tab("/")
  tab.click("Ruby")
  expect tab.texts(css(".stance-challenges strong")) == ["Marigold", "Juniper", "Button"]
  expect tab.texts(css(".stance-yields strong")) == ["Duchess", "Pepper"]
}

test "only the hen who saw a squabble draws a conclusion from it" {
  var save = Save(olive_meets_duchess()), society = copy olive_meets_duchess().society
  _ = society.meet(:olive, :juniper, Occasion { day: 1, onlookers: each([], [Hen.button]) })
  save.set_society(society)
  tab = open_game(save.game())
  tab.click("Button")
  if society.results.encounters.last()?.witnesses == [Hen.button] {
    expect tab.texts(css(".stance-yields small")).last()
      == "“I saw her beat Juniper on day 1, and Juniper has beaten me.”"
  } else {
    expect tab.texts(css(".stance-challenges strong")) == ["Olive"]
  }
}

test "a hen's page shows her ruffled feathers, and shades what she can't see" {
  tab = open_game(olive_meets_duchess())
  tab.click("Olive")
  expect text_of(tab, ".needs p") == "Needs 60 min on a perch"
  expect tab.count(css(".blind-spot")) == 1
  tab.click("All hens")
  expect tab.count(css(".blind-spot")) == 0
}

test "a hen's meters show how much she has eaten and bathed" {
  var save = Save(olive_meets_duchess())
  (save.birds[3].eaten, save.birds[3].bathed) = (70, 10)
  tab = open_game(save.game())
  tab.click("Ruby")
  expect tab.value(css("progress[max='100']")) == "70"
    and tab.value(css("progress[max='50']")) == "10"
}
