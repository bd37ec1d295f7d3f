// Puts the game's facts into English.
import ./rules/bird { Bird, Need }
import ./rules/game { Game }
import ./rules/hens { Hen }

const dawn_hour = 6

// The clock shows only the tens of minutes, so that it doesn't flicker.
pub fn time_of_day(minute: Int) -> Text {
  hour = dawn_hour + minute / 60
  "{(hour + 11) % 12 + 1}:{minute % 60 / 10}0 {if hour < 12 { "am" } else { "pm" }}"
}

expect [0, 359, 360, 840].map(time_of_day) == ["6:00 am", "11:50 am", "12:00 pm", "8:00 pm"]

pub table complaint(need: Need) -> Str {
  :food => "hungry"
  :bath => "no bath"
  :calm => "ruffled"
}

pub fn why_no_egg(bird: Bird) -> List<Text> {
  if bird.needs().is_empty() { return ["too late"] }
  bird.needs().map(need => "{complaint(need)}")
}

pub fn night_headline(game: Game) -> Text {
  if game.basket().size == Hen.all.size { return "A perfect dozen!" }
  if game.is_basket_full() { return "A full basket" }
  (game.flock().size - game.basket().size).with_noun("empty nest", "empty nests")
}

pub fn circle(hens: [Hen]) -> Text {
  losers = (hens[1..] + [hens[0]]).map(hen => hen.label)
  "A circle: {hens[0].label} beats {losers.join(", who beats ")}."
}
