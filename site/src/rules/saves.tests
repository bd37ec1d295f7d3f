// Which saves open, and which are refused.
import json
import ../helpers/games { first_night, keep_with_care, second_morning }
import ../helpers/saves { Save, SavedLedger, flock_of }
import ./bird { Status }
import ./encounters { Encounter }
import ./game { Game, read_saved }
import ./hens { Hen }

expect Save(first_night()).load() == first_night()

test "a saved game reads back the same" {
  var game = second_morning()
  game.open_gate()
  for _ in 0..300 { game.pass_minute() }
  expect read_saved(json.encode(game)) == game
}

test "every hourly save of a whole game reads back the same" {
  set_time_limit(120s)
  var game = Game(0)
  while not (game.is_night() and game.is_perfect_dozen()) {
    expect game.day < 30
    game.begin_next_day()
    keep_with_care(edit game)
    while not game.is_night() {
      expect read_saved(json.encode(game)) == game
      for _ in 0..60 { game.pass_minute() }
    }
  }
}

test "a save that breaks a rule is refused" {
  text = json.encode(second_morning())
  (honest, forged) = each(
    (`{"hen":"ruby","day":1}`, `{"hen":"button","day":1}`),
    (`{"winner":"duchess","loser":"ruby"`, `{"winner":"olive","loser":"ruby"`),
    (`{"hen":"ruby","at"`, `{"hen":"button","at"`),
  )

  expect read_saved(text) is not none and read_saved(text.replace(honest, forged)) is none
}

// Has Button beat Duchess, in place of the other way round.
fn SavedLedger.upset(edit self) {
  @encounters.retain(it => not it.is_between(:button, :duchess))
  @encounters.push(Encounter { winner: :button, loser: :duchess })
}

test "a save loads only if the record and both hens agree on who won" {
  var save = Save(first_night())
  is_upset = [each(false, true), each(false, true), each(false, true)]
  if is_upset[0] { save.society.results.upset() }
  if is_upset[1] { save.society.memories[Int(Hen.button)].known.upset() }
  if is_upset[2] { save.society.memories[Int(Hen.duchess)].known.upset() }
  expect (save.load() is not none) == is_upset.all(it => it == is_upset[0])
}

test "a save is refused if the record or a hen has lost a result, or has it twice" {
  var save = Save(first_night())
  edit ledger = if each(false, true) {
    save.society.results
  } else {
    save.society.memories[Int(Hen.duchess)].known
  }

  if each(false, true) {
    ledger.encounters.remove(0)
  } else {
    ledger.encounters.push(ledger.encounters[0])
  }

  expect save.load() is none
}

test "a hen may remember watching a result that's been overturned, but not two who never met" {
  var save = Save(first_night())
  winner = each(Hen.button, Hen.olive)
  seen = Encounter { winner, loser: :duchess, witnesses: [:ruby] }
  save.add_sighting(seen)
  expect (save.load() is not none) == (winner == :button)
}

test "a save is refused unless its newcomer is the latest hen, and no founder" {
  (count, newcomer) = each((8, Hen.cocoa), (8, Hen.olive), (8, Hen.duchess), (6, Hen.button))
  var save = flock_of(count)
  save.bird(newcomer).status = :newcomer
  expect (save.load() is not none) == (newcomer == :cocoa)
}

test "a save is refused if a founder is missing, or its clock is before the first dawn" {
  save = Save(Game(1))
  expect Save { ..save, birds: save.birds[..5] }.load() is none
  expect Save { ..save, day: 0 }.load() is none and Save { ..save, minute: -1 }.load() is none
}

test "a save is refused for an egg of a hen or a day that hasn't come, or a second in a day" {
  var save = Save(first_night())
  (hen, day) = each((Hen.damson, 1), (Hen.ruby, 2), (Hen.ruby, 0), (Hen.ruby, 1))
  save.add_egg(hen, day)
  expect save.load() is none
}

test "a save may have an egg from the flock, but not from the pen" {
  var save = Save { ..Save(second_morning()), minute: 400 }
  hen = each(Hen.ruby, Hen.olive)
  save.add_egg(hen, 2)
  expect (save.load() is not none) == (hen == :ruby)
}

test "a save is refused if its basket and its diary disagree" {
  var save = Save { ..Save(second_morning()), minute: 400 }
  save.add_egg(:ruby, 2)
  if each(false, true) { _ = save.diary.pop() } else { _ = save.eggs.laid.pop() }
  expect save.load() is none
}

test "a save is refused if it sends a hen to lay twice, or from the pen" {
  (game, hen, may_lay) = each(
    (second_morning(), Hen.ruby, true),
    (second_morning(), Hen.olive, false),
    (first_night(), Hen.ruby, false),
  )

  var save = Save(game)
  save.bird(hen).errand.purpose = :lay
  expect (save.load() is not none) == may_lay
}

test "a save is refused for a result of a hen or a day that hasn't come" {
  var save = Save(second_morning())
  (winner, day, has_come) = each((Hen.olive, 2, true), (Hen.cocoa, 2, false), (Hen.olive, 3, false))
  save.add_results([Encounter { winner, loser: :ruby, day }])
  expect (save.load() is not none) == has_come
}

test "a save is refused if two fixtures have the same id, or soon would" {
  text = json.encode(Game(1))
  (honest, forged) = each((`"id":2`, `"id":1`), (`"next_id":5`, `"next_id":4`))
  expect read_saved(text) is not none and read_saved(text.replace(honest, forged)) is none
}

test "a save is refused if its clock is past nightfall" {
  save = Save(first_night())
  expect Save { ..save, minute: save.minute + 1 }.load() is none
}

test "a save is refused for a count of patches outside 0 to 4" {
  count = each(-1, 0, 4, 5)
  text = json.encode(first_night()).replace(`"patches":0`, `"patches":` + "{count}")
  expect read_saved(text)?.bird(:duchess)?.patches
    == if count is 0 | 4 { some(count) } else { none }
}

test "a save is refused if it sends a sore hen to lay" {
  var save = Save(second_morning())
  (save.bird(:ruby).errand.purpose, save.bird(:ruby).patches) = (:lay, each(1, 2))
  expect (save.load() is not none) == (save.bird(:ruby).patches == 1)
}

test "a save from before patches and rests opens with neither" {
  text =
    json.encode(second_morning()).replace(`,"patches":0`, "").replace(`,"is_resting":false`, "")
  expect not text.contains("patches") and not text.contains("resting")
  expect read_saved(text) == second_morning()
}

test "a save is refused if it has two hens in the pen" {
  var save = Save(second_morning())
  save.bird(:olive).status = each(Status.all)
  resting: List<Hen> = each(List<Hen>(), [Hen.ruby], [Hen.duchess, :ruby])
  for hen in resting { save.bird(hen).status = :resting }
  in_pen = resting.size + Int(save.bird(:olive).status != :in_run)
  expect (save.load() is not none) == (in_pen <= 1)
}

test "a save is refused if its newcomer is also resting, as one of the flock" {
  text = json.encode(second_morning())
  forged = text.replace(`"is_guest":true,"is_resting":false`, `"is_guest":true,"is_resting":true`)
  expect read_saved(text) is not none and read_saved(forged) is none
}

test "a save is refused if it sends a resting hen to lay" {
  var save = Save(Game(1))
  (save.bird(:ruby).errand.purpose, save.bird(:ruby).status) = (:lay, :resting)
  expect save.load() is none
}

// The names in a save are older than some of those in the code, and must stay as they are.
test "a save spells who's in the pen, and who has left it, as it always has" {
  var game = second_morning()
  expect json.encode(game).contains(`"is_guest":true,"is_resting":false,"faces_left"`)
  game.open_gate()
  game.put_in_pen(:ruby)
  text = json.encode(game)
  for part in [
    `"is_guest":false,"is_resting":true,"faces_left":false,"eaten":0,"bathed":0,"ruffle":0,"patches":0}`,
    `"purpose":"move_in"`,
    `"happening":{"moved_in":"olive"}`,
  ] {
    expect text.contains(part)
  }

  expect read_saved(text) == game
}
