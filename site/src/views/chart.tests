import test_tabs { css, open_tab, role }
import ../driving { numbers_in }

with test_tabs

test "the chart has an arrow for each of the fifteen pairs, and draws their circle as a ring" {
  tab = open_tab("/")
  expect tab.count(css(".arrow")) == 15 and tab.count(css(".ring")) == 1
  expect tab.count(css(".arrow-circular")) == 3
  for label in ["Marigold over Pepper", "Pepper over Ruby", "Ruby over Marigold"] {
    expect tab.attribute(role(:img, label), "class") == "arrow arrow-circular"
  }

  expect tab.texts(css(".remarks li"))
    == ["A circle: Marigold beats Pepper, who beats Ruby, who beats Marigold."]
}

test "pointing at a hen picks out her five arrows" {
  tab = open_tab("/")
  tab.hover(css(".node", text: "Ruby"))
  expect tab.count(css(".lit")) == 5 and tab.count(css(".dimmed")) == 10
}

test "an arrow starts at its winner, and has its head at her loser" {
  tab = open_tab("/")
  for (winner, loser) in [("Pepper", "Ruby"), ("Duchess", "Button")] {
    path = numbers_in(tab, role(:img, "{winner} over {loser}"), "d")
    for (name, end) in [(winner, Point(path[0], path[1])), (loser, Point(path[8], path[9]))] {
      center = numbers_in(tab, css(".node", text: name), "transform")
      expect end.distance_to(Point(center[0], center[1])) < 23.0
    }
  }
}
