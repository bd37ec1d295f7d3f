// What one hen remembers, and what she concludes from it. Her opinions are worked out from her
// Memory alone, and a Memory can hold nothing that she didn't join or witness.
import json { Json }
import ./encounters { Encounter, Ledger }
import ./hens { Hen }

pub type Stance = challenges | yields

// What a hen thinks of another, with the encounter that made her think so.
pub table Opinion         | stance: Stance {
  stranger                | :challenges
  beat_her(Encounter)     | :challenges
  lost_to_her(Encounter)  | :yields
  saw_her_lose(Encounter) | :challenges
  saw_her_win(Encounter)  | :yields
}

// She goes looking for a hen that she'd challenge, unless she has beaten her already.
pub fn Opinion.is_score_to_settle(self) -> Bool { self is :stranger | :saw_her_lose(_) }

pub fn Opinion.evidence(self) -> Encounter? {
  match self {
    :stranger => none
    :beat_her(encounter) | :lost_to_her(encounter) => encounter
    :saw_her_lose(encounter) | :saw_her_win(encounter) => encounter
  }
}

pub type Memory { pub readonly owner: Hen, pub readonly known: Ledger }
  claim every encounter in @known.encounters {
    encounter.winner == @owner or encounter.loser == @owner or encounter.witnesses.has(@owner)
  }

pub Memory is Json

pub fn Memory.new(owner: Hen) -> Memory { Memory { owner, known: Ledger() } }

// Remembers the encounter if she joined it or witnessed it.
pub fn Memory.notice(edit self, encounter: Encounter) {
  claim @owner == old @owner
  claim if encounter.involves(@owner) or encounter.witnesses.has(@owner) {
    @known.encounters.has(encounter) and @known.follows(old @known, encounter)
  } else {
    identical(self, old self)
  }

  if encounter.involves(@owner) or encounter.witnesses.has(@owner) { @known.record(encounter) }
}

// Her stance comes from the latest encounter that tells her anything about the other hen.
pub fn Memory.opinion_of(self, other: Hen) -> Opinion {
  claim @supports(result, other)

  // She never cites what she watched when their own last meeting says the same.
  claim if result.stance == :yields and @known.has_beaten(other, @owner) {
    result is :lost_to_her(_)
  }

  claim if @known.has_beaten(@owner, other) { result is :beat_her(_) }

  for at in reverse 0..@known.encounters.size {
    if @conclusion_from(@known.encounters[at], other) is some(opinion) { return opinion }
  }

  :stranger
}

// A hen reasons as though the flock were a ladder: "I beat Ruby, and Ruby beat Marigold, so I can
// beat Marigold." In a circle she's wrong, and that's how a feud begins.
fn Memory.conclusion_from(self, encounter: Encounter, other: Hen) -> Opinion? {
  (winner, loser) = (encounter.winner, encounter.loser)
  if winner == @owner and loser == other { return :beat_her(encounter) }
  if winner == other and loser == @owner { return :lost_to_her(encounter) }

  // Nothing that she watches talks her out of a win of her own.
  if not encounter.involves(other) or @known.has_beaten(@owner, other) { return none }
  if loser == other and @known.has_beaten(@owner, winner) { return :saw_her_lose(encounter) }
  if winner != other or not @known.has_beaten(loser, @owner) { return none }

  // What she watched makes her yield, but a loss of her own is the better reason.
  if @known.encounters.first_where(it => it.winner == other and it.loser == @owner) is some(loss) {
    return :lost_to_her(loss)
  }

  :saw_her_win(encounter)
}

// She has lost to the other hen, or watched her beat one of her own betters.
pub spec fn Memory.has_cause_to_fear(self, other: Hen) -> Bool {
  any it in @known.encounters {
    it.winner == other and (it.loser == @owner or @known.has_beaten(it.loser, @owner))
  }
}

// She has beaten the other hen, or watched her lose to a hen that she has beaten.
pub spec fn Memory.has_cause_to_hope(self, other: Hen) -> Bool {
  any it in @known.encounters {
    it.loser == other and (it.winner == @owner or @known.has_beaten(@owner, it.winner))
  }
}

// What she has to remember in order to hold each opinion.
spec fn Memory.supports(self, opinion: Opinion, other: Hen) -> Bool {
  remembered = @known.encounters
  match opinion {
    :stranger => remembered.all(it => not it.is_between(@owner, other))
      and not @has_cause_to_fear(other)
      and not @has_cause_to_hope(other)
    :beat_her(it) => remembered.has(it) and it.winner == @owner and it.loser == other
    :lost_to_her(it) => remembered.has(it) and it.winner == other and it.loser == @owner
    :saw_her_lose(it) => remembered.has(it)
      and it.witnesses.has(@owner)
      and it.loser == other
      and @known.has_beaten(@owner, it.winner)
    :saw_her_win(it) => remembered.has(it)
      and it.witnesses.has(@owner)
      and it.winner == other
      and @known.has_beaten(it.loser, @owner)
  }
}
