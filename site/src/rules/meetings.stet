// Finds the hens who have run into each other, and acts out what their memories decide.
import ./bird { Bird, Errand }
import ./diary { Cause, Meeting }
import ./errands { look_alike_to }
import ./game { Game }
import ./geometry { Point }
import ./hens { Hen, Luck }
import ./society { Occasion, Society }
import ./yard { Yard }

// Hens who have something to settle do so when they come this close.
const notice_range = 190.0

// How many minutes of preening a squabble costs.
const winner_ruffle = 30
const loser_ruffle = 60

pub fn cause_to_meet(one: Bird, other: Bird, game: Game) -> Cause? {
  if not one.errand.purpose.is_exposed or not other.errand.purpose.is_exposed { return none }
  is_clash = are_clashing(one, other, game)
  is_near = one.at.distance_to(other.at) < notice_range and game.yard.is_in_sight(one.at, other.at)
  if not is_clash and not is_near { return none }
  if not game.society.memory_of(one.hen).known.have_met(one.hen, other.hen) {
    return :first_meeting
  }

  if game.society.are_at_odds(one.hen, other.hen) { return :rematch }
  if is_clash { :jealousy } else { none }
}

// Only their own memories, and where they are, decide whether two hens meet.
pub proof fn meet_without_hearsay(first: Bird, second: Bird, one: Game, another: Game) {
  require look_alike_to(first.hen, one, another) and look_alike_to(second.hen, one, another)
  claim cause_to_meet(first, second, one) == cause_to_meet(first, second, another)
}

fn are_clashing(one: Bird, other: Bird, game: Game) -> Bool {
  if not one.has_arrived() or not other.has_arrived() { return false }
  (some(hers), some(theirs)) = (game.fixture_of(one), game.fixture_of(other)) else return false
  game.yard.are_rivals(hers, theirs)
}

pub spec data Whereabouts { at: Point, is_indoors: Bool, is_in_pen: Bool }

pub spec fn whereabouts_of(bird: Bird) -> Whereabouts {
  Whereabouts { at: bird.at, is_indoors: bird.is_indoors(), is_in_pen: bird.is_in_pen() }
}

// A meeting is midway between its two hens, and a contest is a stare-down just when the fence is
// between them. Its witnesses are all the other hens who are outdoors, with no screen in the way.
pub spec fn fits(meeting: Meeting, hens: [Whereabouts], ground: Yard) -> Bool {
  opaque
  it = meeting.encounter
  (some(winner), some(loser)) =
    (hens.get(Int(it.winner)), hens.get(Int(it.loser))) else return false
  is_contest = it.manner != :gave_way
  is_midway = identical(meeting.at, winner.at.halfway_to(loser.at))
    or identical(meeting.at, loser.at.halfway_to(winner.at))
  is_midway
    and (it.manner == :stare_down) == (is_contest and (winner.is_in_pen or loser.is_in_pen))
    and every hen: Hen {
      can_see = hens.get(Int(hen)) is some(she)
        and not she.is_indoors
        and ground.is_in_sight(she.at, meeting.at)
      it.witnesses.has(hen) == (is_contest and can_see and not it.involves(hen))
    }
}

// She runs just when she yields to a challenge, and squares up just when both hens challenge.
pub spec fn acts_on_her_stance(bird: Bird, other: Hen, society: Society) -> Bool {
  hers = society.stance(bird.hen, other)
  is_challenged = society.stance(other, bird.hen) == :challenges
  (bird.errand.purpose == :flee) == (is_challenged and hers == :yields)
    and (bird.errand.purpose is :squabble | :stare) == (is_challenged and hers == :challenges)
}

pub fn occasion_for(one: Bird, other: Bird, game: Game, luck: Luck) -> Occasion {
  claim every hen: Hen {
    result.onlookers.has(hen)
      == (hen != one.hen
        and hen != other.hen
        and game.birds.get(Int(hen)) is some(bird)
        and not bird.is_indoors()
        and game.yard.is_in_sight(bird.at, one.at.halfway_to(other.at)))
  }

  at = one.at.halfway_to(other.at)
  Occasion {
    day: game.day,
    onlookers: who_can_see(at, game).filter(hen => hen != one.hen and hen != other.hen),
    is_through_fence: one.is_in_pen() or other.is_in_pen(),
    luck,
  }
}

fn who_can_see(spot: Point, game: Game) -> List<Hen> {
  game.birds
    .filter(bird => not bird.is_indoors() and game.yard.is_in_sight(bird.at, spot))
    .map(bird => bird.hen)
}

pub fn react(edit bird: Bird, meeting: Meeting) {
  claim identical(whereabouts_of(bird), whereabouts_of(old bird)) or (old bird).is_indoors()
  claim bird.hen == old bird.hen and bird.status == old bird.status
  claim bird.errand.purpose == match meeting.encounter.manner {
    :squabble => :squabble
    :stare_down => :stare
    :gave_way => if meeting.encounter.loser == bird.hen { :flee } else { old bird.errand.purpose }
  }

  spec is_hurt = meeting.encounter.manner == :squabble and meeting.encounter.loser == old bird.hen
  claim bird.patches == if is_hurt { min(old bird.patches + 1, 4) } else { old bird.patches }
  claim meeting.encounter.manner == :squabble or bird.ruffle == old bird.ruffle

  has_lost = meeting.encounter.loser == bird.hen
  face_to_face = bird.bounds().nearest_to(meeting.at.along(bird.at, 30))
  bird.face(meeting.at)
  match meeting.encounter.manner {
    :squabble => {
      bird.ruffle += if has_lost { loser_ruffle } else { winner_ruffle }
      if has_lost { bird.gain_patch() }
      bird.errand = Errand { purpose: :squabble, to: face_to_face, minutes: 28 }
    }
    :stare_down => bird.errand = Errand { purpose: :stare, to: face_to_face, minutes: 28 }
    :gave_way => if has_lost {
      bird.errand = Errand { purpose: :flee, to: refuge(bird, meeting.at) }
    }
  }
}

// She runs directly away. If the two were sharing a dish, she makes for the middle of the run.
fn refuge(bird: Bird, trouble: Point) -> Point {
  away = if bird.at == trouble {
    bird.at.along(yard.run.center(), 110)
  } else {
    bird.at.along(trouble, -110)
  }

  bird.bounds().nearest_to(away)
}
