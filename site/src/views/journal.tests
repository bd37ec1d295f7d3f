import test_tabs { css }
import ../helpers/games { olive_meets_duchess }
import ../helpers/tabs { open_game }

with test_tabs

test "a squabble is shown in the yard and the diary, with just the hens who saw it" {
  tab = open_game(olive_meets_duchess())
  expect tab.is_visible("SQUAWK!") and tab.count(css(".witness")) == 1
  tab.click("Diary")
  expect tab.texts(css(".journal p")) == ["Duchess beat Olive in their first squabble."]
  expect tab.texts(css(".journal small")) == ["Seen by Marigold.", "6:00 am"]
}

test "the diary has each egg once, and starts afresh in the morning" {
  tab = open_game(olive_meets_duchess())
  tab.click("Diary")
  tab.click("To night")
  entries = tab.texts(css(".journal p"))
  expect entries.count(entry => entry == "Duchess laid her tan egg.") == 1
  expect entries.count(entry => entry.contains(" laid ")) == tab.count(css(".basket .egg"))
  tab.click("Next morning")
  expect tab.is_visible("Nothing has happened yet today.")
}
