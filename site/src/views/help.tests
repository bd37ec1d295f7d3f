import test_tabs { css, open_tab }
import ../helpers/tabs { text_of }

with test_tabs

fn expect_help_to_say(rules: [Str]) {
  tab = open_tab("/")
  tab.click("Help")
  for rule in rules { expect tab.has_text(css(".help"), rule) }
}

test "Help asks for a peaceful night" {
  expect_help_to_say(["A full basket on a peaceful night, with no two of the flock"])
}

test "Help gives the rules of patches and of the pen" {
  expect_help_to_say([
    "gains a bare patch, up to four",
    "With two or more she's sore",
    "all of them if she sleeps in the hutch",
    "Until the gate shuts at 6:30 pm",
    "no newcomer or ending comes until she's back",
  ])
}

test "Help says who wears the crown" {
  expect_help_to_say([
    "The hen at the top of the chart wears the crown",
    "the one who came to the yard first",
    "If she's in a circle, nobody wears it",
  ])
}

test "starting over asks first" {
  tab = open_tab("/")
  for label in ["To night", "Next morning", "Help", "Start over…", "Cancel"] { tab.click(label) }
  expect text_of(tab, ".time") == "Day 2 6:00 am" and tab.is_visible("Open the gate")
  for label in ["Help", "Start over…", "Start over"] { tab.click(label) }
  tab.reload()
  expect text_of(tab, ".time") == "Day 1 8:00 am" and not tab.is_visible("Open the gate")
}
