// A saved game as plain data that keeps no rules, so that a test can set a scene or forge a save.
import json { Json }
import ./bird { Bird }
import ./diary { Entry }
import ./eggs { Egg }
import ./encounters { Encounter }
import ./game { Game, read_saved }
import ./hens { Hen }
import ./yard { Yard }

pub data SavedLedger { encounters: List<Encounter> }
pub data SavedMemory { owner: Hen, known: SavedLedger }
pub data SavedSociety { results: SavedLedger, memories: List<SavedMemory> }
pub data SavedEggs { laid: List<Egg> }

pub data Save {
  seed: Int,
  day: Int,
  minute: Int,
  birds: List<Bird>,
  yard: Yard,
  society: SavedSociety,
  eggs: SavedEggs,
  diary: List<Entry>,
  squabbles: Int,
}

pub Save is Json

pub fn Save.new(game: Game) -> Save {
  json.try_decode<Save>(json.encode(game)) else panic("a Save has the layout of a Game")
}

// Returns none if the page would refuse it.
pub fn Save.load(self) -> Game? { read_saved(json.encode(self)) }

pub fn Save.game(self) -> Game { @load() else panic("this save breaks a rule") }

// Makes these the flock's whole history, as if nobody had watched.
pub fn Save.set_results(edit self, results: [Encounter]) {
  @society.results.encounters = results
  for edit memory in @society.memories {
    memory.known.encounters = results.filter(it => it.involves(memory.owner))
  }
}

test "a save that's left alone is the same game" {
  var game = Game(1)
  game.finish_day()
  expect Save(game).load() == game
}
