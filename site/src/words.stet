// Puts the game's facts into English.
import ./rules/bird { Bird, Need }
import ./rules/diary { Happening, Meeting }
import ./rules/encounters { Encounter, Ledger, Manner }
import ./rules/game { Game, Obstacle }
import ./rules/hens { Hen, Style }
import ./rules/memory { Opinion }

const dawn_hour = 6

// The clock shows only the tens of minutes, so that it doesn't flicker.
pub fn time_of_day(minute: Int) -> Text {
  hour = dawn_hour + minute / 60
  "{(hour + 11) % 12 + 1}:{minute % 60 / 10}0 {if hour < 12 { "am" } else { "pm" }}"
}

expect [0, 359, 360, 840].map(time_of_day) == ["6:00 am", "11:50 am", "12:00 pm", "8:00 pm"]

// What a nest or the list of hens can say against an egg. A better yard helps only with lost time.
pub table Complaint | label: Str   | is_lost_time: Bool {
  sore              | "sore"       | false
  in_pen            | "in the pen" | false
  hungry            | "hungry"     | true
  no_bath           | "no bath"    | true
  ruffled           | "ruffled"    | true
  at_odds           | "at odds"    | false
  too_late          | "too late"   | true
}

table complaint(need: Need) -> Complaint {
  :food => :hungry
  :bath => :no_bath
  :calm => :ruffled
}

// All that would keep her from laying just now. Soreness outlasts the day, so it comes first. A hen
// in the pen can't see to anything else, so no more is said of her.
fn complaints(bird: Bird, game: Game) -> List<Complaint> {
  var found = List<Complaint>()
  if bird.is_sore() { found.push(:sore) }
  if bird.is_in_pen() { return found + [Complaint.in_pen] }
  for need in bird.needs() { found.push(complaint(need)) }
  if game.has_rival_in_run(bird.hen) { found.push(:at_odds) }
  found
}

// What her empty nest says at night: her complaints, or with none, that she was too late.
pub fn why_no_egg(bird: Bird, game: Game) -> List<Complaint> {
  found = complaints(bird, game)
  if found.is_empty() { [:too_late] } else { found }
}

// What the list of hens says: her complaints, or with none, that she's content. Once a hen in the
// run has laid, only soreness still matters.
pub fn condition(bird: Bird, game: Game) -> Text {
  if game.eggs.has_laid(bird.hen, game.day) and not bird.is_in_pen() {
    return if bird.is_sore() { "{Complaint.sore.label}, has laid" } else { "has laid" }
  }

  found = complaints(bird, game)
  if found.is_empty() { "content" } else { found.map(it => it.label).join(", ") }
}

pub fn patches(count: Int) -> Text {
  if count == 0 { "No bare patches" } else { count.with_noun("bare patch", "bare patches") }
}

pub fn night_headline(game: Game) -> Text {
  if game.is_perfect_dozen() { return "A perfect dozen!" }
  if game.is_thriving() { return "A full basket" }
  if game.is_basket_full() { return "A full basket, but a quarrel" }
  (game.flock().size - game.basket().size).with_noun("empty nest", "empty nests")
}

// An arrow on the roost is called a win only if it was one.
pub fn roost_arrow(from: Hen, to: Hen, results: Ledger) -> Text {
  if results.has_beaten(from, to) { return "{from.label} beats {to.label}" }
  "{to.label} yields to {from.label}"
}

pub fn circle(hens: [Hen]) -> Text {
  losers = (hens[1..] + [hens[0]]).map(hen => hen.label)
  "A circle: {hens[0].label} beats {losers.join(", who beats ")}."
}

pub fn names(hens: [Hen]) -> Text {
  last = hens.last() else return "nobody"
  others = hens[..hens.size - 1].map(hen => hen.label)
  if others.is_empty() { "{last.label}" } else { "{others.join(", ")} and {last.label}" }
}

expect names([]) == "nobody" and names([:ruby]) == "Ruby"
expect names([:ruby, :olive, :pearl]) == "Ruby, Olive and Pearl"

pub fn audience(encounter: Encounter) -> Text { "Seen by {names(encounter.witnesses)}." }

pub fn happening(event: Happening) -> Text {
  match event {
    :met(it) => meeting(it)
    :laid(hen) => "{hen.label} laid her {hen.egg} egg."
    :arrived(hen) => "{hen.label} the {hen.breed} arrived in the pen."
    :left_pen(hen) => "{hen.label} came in through the gate."
    :put_in_pen(hen) => "{hen.label} was put in the pen."
  }
}

fn meeting(it: Meeting) -> Text {
  (winner, loser) = (it.encounter.winner.label, it.encounter.loser.label)
  match (it.encounter.manner, it.cause) {
    (:squabble, :rematch) => "{winner} beat {loser} in a rematch."
    (:squabble, _) => "{winner} beat {loser} in their first squabble."
    (:stare_down, _) => "{winner} stared {loser} down through the fence."
    (:gave_way, :jealousy) => "{winner} made {loser} wait her turn."
    (:gave_way, _) => "{loser} gave way to {winner} without a contest."
  }
}

pub table why_no_pen(obstacle: Obstacle) -> Str {
  :gate_shut => "The gate is shut for the night."
  :pen_taken => "The pen is taken."
}

pub table fighting_style(style: Style) -> Str {
  :pecker  => "Her quick peck gets the better of hens who stare."
  :starer  => "Her hard stare gets the better of hens who flap."
  :flapper => "Her wild flapping gets the better of hens who peck."
}

// Why a hen challenges or yields, in her own words.
pub fn reason(opinion: Opinion) -> Text {
  thought = match opinion {
    :stranger => "We haven't met, and I've seen no reason to fear her."
    :beat_her(it) => "{own_win(it.manner)} {date_of(it)}."
    :lost_to_her(it) => "{own_loss(it.manner)} {date_of(it)}."
    :saw_her_lose(it) =>
      "I saw her lose to {it.winner.label} {date_of(it)}, and I've beaten {it.winner.label}."
    :saw_her_win(it) =>
      "I saw her beat {it.loser.label} {date_of(it)}, and {it.loser.label} has beaten me."
  }

  "“{thought}”"
}

table own_win(manner: Manner) -> Str {
  :squabble   => "I beat her in a squabble"
  :stare_down => "I stared her down through the fence"
  :gave_way   => "She gave way to me"
}

table own_loss(manner: Manner) -> Str {
  :squabble   => "She beat me in a squabble"
  :stare_down => "She stared me down through the fence"
  :gave_way   => "I gave way to her"
}

fn date_of(encounter: Encounter) -> Text {
  if encounter.day == 0 { "long ago" } else { "on day {encounter.day}" }
}
