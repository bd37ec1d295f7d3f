import test_tabs { css, open_tab }
import ./helpers/games { olive_meets_duchess, second_morning }
import ./helpers/results { large_flock }
import ./helpers/saves { Save, flock_of }
import ./helpers/tabs { open_dozen, open_game, text_of }
import ./rules/encounters { Encounter }
import ./rules/society { Occasion, Society }

with test_tabs

test "the table counts each hen's wins and eggs" {
  tab = open_tab("/")
  for label in ["To night", "Next morning", "Hens"] { tab.click(label) }
  expect tab.texts(css("td.beats")) == ["5", "3", "3", "3", "1", "0", "0"]
  expect tab.texts(css("td.eggs")) == ["1", "1", "1", "1", "1", "1", "0"]
  expect tab.is_visible("in the pen")
  expect tab.bounding_box(css(".roster table")).width <= tab.bounding_box(css(".roster")).width
}

test "a hen's page, opened from the chart, says whom she challenges and whom she yields to" {
  tab = open_tab("/")
  tab.click("Ruby")
  expect tab.texts(css(".stance-challenges strong")) == ["Marigold", "Juniper", "Button"]
  expect tab.texts(css(".stance-yields strong")) == ["Duchess", "Pepper"]
}

test "only the hen who saw a squabble draws a conclusion from it" {
  var save = Save(olive_meets_duchess()), society = copy olive_meets_duchess().society
  _ = society.meet(:olive, :juniper, Occasion { day: 1, onlookers: each([], [Hen.button]) })
  save.set_society(society)
  tab = open_game(save.game())
  tab.click("Button")
  if society.results.encounters.last()?.witnesses == [Hen.button] {
    expect tab.texts(css(".stance-yields small")).last()
      == "“I saw her beat Juniper on day 1, and Juniper has beaten me.”"
  } else {
    expect tab.texts(css(".stance-challenges strong")) == ["Olive"]
  }
}

test "a hen's page shows her ruffled feathers, and shades what she can't see" {
  tab = open_game(olive_meets_duchess())
  tab.click("Olive")
  expect text_of(tab, ".needs p") == "Needs 60 min on a perch"
  expect tab.count(css(".blind-spot")) == 1
  tab.click("All hens")
  expect tab.count(css(".blind-spot")) == 0
}

test "a hen's meters show how much she has eaten and bathed" {
  var save = Save(olive_meets_duchess())
  (save.bird(:ruby).eaten, save.bird(:ruby).bathed) = (70, 10)
  tab = open_game(save.game())
  tab.click("Ruby")
  expect tab.value(css("progress[max='100']")) == "70"
    and tab.value(css("progress[max='50']")) == "10"
}

test "the table gives each of twelve hens her own eggs" {
  var save = flock_of(12, day: 13)
  for hen in Hen.all {
    for day in Int(hen) + 1..13 { save.add_egg(hen, day) }
  }

  tab = open_game(save.game())
  tab.click("Hens")
  expect tab.texts(css(".roster .who")) == Hen.all.map(hen => "{hen.label}")
  expect tab.texts(css("td.eggs")).join(" ") == "12 11 10 9 8 7 6 5 4 3 2 1"
}

test "in a flock of twelve where nobody has watched, a hen yields to just those who beat her" {
  results = large_flock(0)
  hen = each(Hen.duchess, Hen.olive, Hen.damson)
  tab = open_dozen(results)
  tab.click(css(".node", text: hen.label))
  betters = Hen.all.filter(other => results.has_beaten(other, hen))
  rest = Hen.all.filter(other => other != hen and not betters.has(other))
  expect tab.texts(css(".stance-yields strong")) == betters.map(it => "{it.label}")
  expect tab.texts(css(".stance-challenges strong")) == rest.map(it => "{it.label}")
}

test "a hen who lost in person says so, and one who only watched says what she saw" {
  var society = Society.settled([:duchess, :juniper])
  for loser in [Hen.juniper, :olive] { _ = society.meet(:marigold, loser, Occasion {}) }
  (watcher, day, reason) = each(
    (Hen.juniper, 1, "“She beat me in a squabble long ago.”"),
    (Hen.olive, 2, "“I saw her beat Marigold on day 2, and Marigold has beaten me.”"),
  )

  _ = society.meet(:duchess, :marigold, Occasion { day, onlookers: [watcher] })
  tab = open_game(flock_of(7, society, day: day).game())
  tab.click(css(".node", text: watcher.label))
  expect tab.texts(css(".stance-yields strong")) == ["Duchess", "Marigold"]
  expect tab.texts(css(".stance-yields small"))[0] == reason
}

test "a newcomer's page has no meters and six strangers, and no hen comes while she's in the pen" {
  tab = open_tab("/")
  for label in ["To night", "Next morning", "Hens", "Olive"] { tab.click(label) }
  expect tab.is_visible("She has all she needs in the pen, but won't lay there.")
  expect tab.count(css("progress")) == 0
  expect tab.texts(css(".notebook h3")) == ["She challenges", "She yields to nobody"]
  expect tab.texts(css(".stance-challenges strong"))
    == ["Duchess", "Marigold", "Pepper", "Ruby", "Juniper", "Button"]
  expect tab.texts(css(".stance-challenges .badge")) == List.filled(6, "at odds")
  expect tab.texts(css(".stance-challenges small"))
    == List.filled(6, "“We haven't met, and I've seen no reason to fear her.”")
  tab.click("To night")
  expect text_of(tab, ".guide p")
    == "No more hens will come until she has moved in and laid with the rest."
}

test "each hen of a stare-down, or of giving way, tells it from her own side" {
  var save = Save(second_morning())
  save.add_results([
    Encounter { winner: :duchess, loser: :olive, manner: :stare_down, day: 2 },
    Encounter { winner: :ruby, loser: :olive, manner: :gave_way, day: 2 },
  ])

  (name, other, reason) = each(
    ("Olive", "duchess", "“She stared me down through the fence on day 2.”"),
    ("Olive", "ruby", "“I gave way to her on day 2.”"),
    ("Duchess", "olive", "“I stared her down through the fence on day 2.”"),
    ("Ruby", "olive", "“She gave way to me on day 2.”"),
  )

  tab = open_game(save.game())
  tab.click(name)
  expect text_of(tab, ".opinions li:has(.hen-{other}) small") == reason
}
