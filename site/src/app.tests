import test_tabs { css, open_tab, role, wait }
import ./helpers/tabs { text_of }

with test_tabs

test "the first screen has six hens in a furnished yard" {
  tab = open_tab("/")
  expect tab.count(css(".yard-hen")) == 6 and tab.count(css(".fixture")) == 4
}

test "README.md's example runs as shown" {
  tab = open_tab("/")
  expect text_of(tab, ".time") == "Day 1 8:00 am" and tab.is_visible("Play")
  tab.click("To night")
  expect text_of(tab, ".headline") == "A full basket"
  expect text_of(tab, ".guide p")
    == "A neighbor is bringing you Olive the Olive Egger in the morning."
  tab.click("Next morning")
  expect text_of(tab, ".guide strong") == "Olive is in the pen, and would squabble with 6 hens."
}

test "the clock runs only while the game is playing, and faster when asked" {
  tab = open_tab("/")
  wait(1s)
  expect text_of(tab, ".time") == "Day 1 8:00 am"
  tab.click("Play")
  wait(2s)
  tab.click("Pause")
  wait(2s)
  expect text_of(tab, ".time") == "Day 1 8:30 am"
  tab.click("Fast")
  tab.click("Play")
  wait(1s)
  expect text_of(tab, ".time") == "Day 1 9:30 am"
}

test "a day that's played through fills the basket with an egg from each hen" {
  tab = open_tab("/")
  tab.set_frame_rate(4)
  tab.click("Fast")
  tab.click("Play")
  wait(15s)
  expect text_of(tab, ".basket p") == "6 of 6 eggs today"
  expect tab.count(css(".egg")) == 6
  eggs = [
    "Button's cream egg",
    "Duchess's tan egg",
    "Juniper's blue egg",
    "Marigold's peach egg",
    "Pepper's pink egg",
    "Ruby's brown egg",
  ]
  expect eggs.all(egg => tab.count(role(:img, egg)) == 1)
  tab.click("Next morning")
  wait(1s)
  expect text_of(tab, ".time") == "Day 2 6:00 am" and tab.is_visible("Let them out")
  expect text_of(tab, ".basket p") == "0 of 6 eggs today" and tab.count(css(".missing")) == 6
}

test "the keys play and skip, and help stops the clock" {
  tab = open_tab("/")
  tab.press("p")
  expect tab.is_visible("Pause")
  tab.press("?")
  wait(2s)
  tab.click("Back to the yard")
  expect text_of(tab, ".time") == "Day 1 8:00 am"
  tab.press("n")
  tab.press("n")
  expect text_of(tab, ".time") == "Day 1 8:00 pm" and tab.count(css(".egg")) == 6
}

test "the page fits a phone" {
  tab = open_tab("/")
  tab.resize(360, 740)
  for label in ["To night", "Next morning", "Hens", "Diary"] {
    tab.click(label)
    expect not tab.overflows_horizontally(css("html"))
  }
}

test "the page stands up to random use" {
  set_time_limit(120s)
  tab = open_tab("/")
  tab.set_frame_rate(4)
  tab.run_random_steps(40)
}
