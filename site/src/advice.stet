// What the keeper most needs to know just now, and what to do about it.
import ./rules/bird { Bird, Need }
import ./rules/game { Game }
import ./rules/hens { Hen }
import ./words { Complaint, names, why_no_egg }

pub data Advice { news: Text, tip: Text }

const how_to_heal = "After a day without losing a squabble, a hen heals one patch overnight, or all of them if she sleeps in the hutch."

pub fn for_game(game: Game) -> Advice {
  if game.is_night() { return at_night(game) }
  if game.bird_in_pen() is some(bird) {
    if bird.status == :newcomer { return about_newcomer(bird, game) }
    return about_rest(bird, game)
  }

  if about_quarrel(game) is some(advice) { return advice }
  if game.day == 1 {
    return Advice {
      news: "Six hens, and everyone knows her place. Can you make it twelve?",
      tip: "A hen lays once she's fed, bathed and at peace, and a full basket on a peaceful night brings a new hen. Press Play, drag things about, and click a hen to hear what she thinks.",
    }
  }

  sore = yet_to_lay(game).filter(bird => bird.is_sore()).map(bird => bird.hen)
  if not sore.is_empty() {
    return Advice { news: "{are_sore(sore)}, and won't lay today.", tip: how_to_heal }
  }

  Advice {
    news: "Nobody has a score to settle.",
    tip: layout_tip(game) else "Watch the basket fill.",
  }
}

fn at_night(game: Game) -> Advice {
  if not game.is_basket_full() { return about_empty_nests(game) }
  if not game.is_thriving() { return about_late_quarrel(game) }
  if game.next_arrival() is some(hen) {
    return Advice {
      news: "Every hen laid, and word has got round.",
      tip: "A neighbor is bringing you {hen.label} the {hen.breed} in the morning.",
    }
  }

  if game.bird_in_pen() is some(bird) {
    return Advice {
      news: "{bird.hen.label} is spending the night in the hutch.",
      tip: if bird.status == :newcomer {
        "No more hens will come until she has moved in and laid with the rest."
      } else {
        "The eggs still count, but the pen has to be empty {reward(game)}."
      },
    }
  }

  squabbles = game.squabbles.with_noun("squabble", "squabbles")
  Advice {
    news: "Twelve hens, and twelve eggs of twelve colors.",
    tip: "In {game.day} days you've had {game.eggs.laid.size} eggs and {squabbles}. Keep the flock as long as you like, or start over from Help and try for a gentler history.",
  }
}

// The hens of the flock who have no egg today.
fn yet_to_lay(game: Game) -> List<Bird> {
  game.birds.filter(bird => bird.status != :newcomer and not game.eggs.has_laid(bird.hen, game.day))
}

data EmptyNest { hen: Hen, complaints: List<Complaint> }

fn whose_nests_say(complaint: Complaint, nests: [EmptyNest]) -> List<Hen> {
  nests.filter(nest => nest.complaints.has(complaint)).map(nest => nest.hen)
}

// The tip answers what the nests say, so it goes by their words alone.
fn about_empty_nests(game: Game) -> Advice {
  nests = yet_to_lay(game).map(it => EmptyNest { hen: it.hen, complaints: why_no_egg(it, game) })
  var tips = List<Text>()
  sore = whose_nests_say(:sore, nests)
  if not sore.is_empty() { tips.push("{are_sore(sore)}. {how_to_heal}") }
  for hen in whose_nests_say(:in_pen, nests) {
    tips.push("{hen.label} won't lay until you open the gate.")
  }

  rivals = whose_nests_say(:at_odds, nests)
  if not rivals.is_empty() {
    tips.push("A quarrel kept {names(rivals)} off the nest.")
    tips.push("Put one of the rivals in the pen, and they can settle it through the wire.")
  }

  if nests.any(nest => nest.complaints.any(it => it.is_lost_time)) {
    tips.push(lost_time_tip(game))
  }

  Advice { news: "{names(nests.map(nest => nest.hen))} didn't lay.", tip: tips.join(" ") }
}

fn are_sore(sore: [Hen]) -> Text {
  "{names(sore)} {if sore.size == 1 { "is" } else { "are" }} sore"
}

fn lost_time_tip(game: Game) -> Text {
  cause = if game.diary.any(entry => entry.happening.is_squabble()) {
    "Each squabble cost two hens time on a perch."
  } else {
    "The day ran out."
  }

  cure =
    layout_tip(game) else "Shorter walks between the coop, the dishes and the baths would help."
  "{cause} {cure}"
}

fn reward(game: Game) -> Str {
  if game.birds.size == Hen.all.size { "for a perfect dozen" } else { "to bring a new hen" }
}

fn about_late_quarrel(game: Game) -> Advice {
  Advice {
    news: "Every hen laid, but {names(game.quarrelers())} are at odds.",
    tip: "The eggs still count, but it takes a full basket on a peaceful night {reward(game)}.",
  }
}

fn about_newcomer(bird: Bird, game: Game) -> Advice {
  rivals = game.rivals_of(bird.hen)
  if rivals.is_empty() {
    return Advice {
      news: "{bird.hen.label} isn't at odds with anyone.",
      tip: "{gate_tip(game)} {layout_tip(game) else "The yard is ready for her."}",
    }
  }

  whom = if rivals.size > 3 { "{rivals.size} hens" } else { names(rivals) }
  Advice {
    news: "{bird.hen.label} is in the pen, and would squabble with {whom}.",
    tip: "Hens can settle things harmlessly through the wire. Drag a bath or a dish up to the fence to bring them over, or open the gate and let them have it out.",
  }
}

fn about_rest(bird: Bird, game: Game) -> Advice {
  rivals = game.rivals_of(bird.hen)
  health = if bird.is_sore() { "She's sore" } else { "She isn't sore" }
  standing = if rivals.is_empty() {
    "isn't at odds with anyone"
  } else {
    "is at odds with {names(rivals)}"
  }

  tip = if bird.is_sore() {
    how_to_heal
  } else if rivals.is_empty() {
    "She won't lay there. {gate_tip(game)}"
  } else {
    "She won't lay there, but she can settle things harmlessly through the wire."
  }

  Advice { news: "{bird.hen.label} is in the pen. {health}, and {standing}.", tip }
}

fn gate_tip(game: Game) -> Text {
  "You can open the gate {if game.can_open_gate() { "now" } else { "in the morning" }}."
}

fn about_quarrel(game: Game) -> Advice? {
  hen = try game.flock().last_where(it => not game.rivals_of(it).is_empty())
  rival = game.rivals_of(hen)[0]
  if not game.society.results.have_met(hen, rival) {
    return Advice {
      news: "{hen.label} and {rival.label} have yet to settle who's boss.",
      tip: "Hens don't lay while they're at odds, and a squabble will cost each of them a turn on a perch.",
    }
  }

  (loser, winner) = if game.society.results.has_beaten(hen, rival) {
    (rival, hen)
  } else {
    (hen, rival)
  }

  Advice {
    news: "{loser.label} saw {winner.label} lose, and wants a rematch.",
    tip: "In a circle, each rematch gives a watcher ideas, and the feud goes round. It ends when a screen hides one from her.",
  }
}

fn layout_tip(game: Game) -> Text? {
  if Need.all.first_where(need => game.spare(need.met_by) > 0) is some(need) {
    return "There's a spare {need.met_by.label.lower_ascii()} in the shed."
  }

  if game.yard.rivalries().is_empty() { return none }
  "Two things joined by a red line can't be used at once, so move them apart or put a screen between."
}
