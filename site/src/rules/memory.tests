fn pepper_after(encounters: [Encounter]) -> Memory {
  var memory = Memory(:pepper)
  for encounter in encounters { memory.notice(encounter) }

  memory
}

const her_win = Encounter { winner: :pepper, loser: :ruby }
const her_loss = Encounter { winner: :marigold, loser: :pepper }

fn watched(winner: Hen, loser: Hen) -> Encounter {
  Encounter { winner, loser, witnesses: [:pepper] }
}

test "she challenges a stranger and a hen she beat, and yields to one who beat her" {
  memory = pepper_after([her_win, her_loss])
  expect memory.opinion_of(:olive).stance == :challenges
  expect memory.opinion_of(:ruby).stance == :challenges
  expect memory.opinion_of(:marigold).stance == :yields
}

test "she yields to a stranger whom she watched beating her own better" {
  seen = watched(:olive, :marigold)
  expect pepper_after([her_loss, seen]).opinion_of(:olive) == :saw_her_win(seen)
  expect pepper_after([her_win, watched(:olive, :ruby)]).opinion_of(:olive) == :stranger
}

test "she wants a rematch after watching her better lose to a hen she beat" {
  seen = watched(:ruby, :marigold)
  expect pepper_after([her_win, her_loss, seen]).opinion_of(:marigold) == :saw_her_lose(seen)
}

test "the same squabble changes nothing if she didn't see it" {
  unseen = Encounter { winner: :ruby, loser: :marigold, witnesses: [:button] }
  expect pepper_after([her_win, her_loss, unseen]).opinion_of(:marigold) == :lost_to_her(her_loss)
}

test "losing the rematch ends her doubt" {
  memory = pepper_after([her_win, her_loss, watched(:ruby, :marigold), her_loss])
  expect memory.opinion_of(:marigold).stance == :yields
}

test "her own win outweighs what she watches later" {
  memory = pepper_after([her_win, her_loss, watched(:ruby, :marigold)])
  expect memory.opinion_of(:ruby) == :beat_her(her_win)
}

test "seeing her better win again ends her doubt, and their own meeting is her reason" {
  other_loss = Encounter { winner: :cocoa, loser: :pepper }
  doubt = [her_win, her_loss, other_loss, watched(:ruby, :marigold)]
  expect pepper_after(doubt).opinion_of(:marigold).stance == :challenges
  expect pepper_after(doubt + [watched(:marigold, :cocoa)]).opinion_of(:marigold)
    == :lost_to_her(her_loss)
}
