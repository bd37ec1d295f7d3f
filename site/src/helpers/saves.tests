// Helpers that make or edit a Save, which is a game as plain data that keeps no rules. Only Game's
// own methods can change its hens, memories and eggs, so this is how a test sets a scene.
import json { Json }
import ../rules/bird { Bird, full_bath, full_meal }
import ../rules/diary { Cause, Entry, Meeting }
import ../rules/eggs { Egg }
import ../rules/encounters { Encounter }
import ../rules/game { Game, nightfall, read_saved }
import ../rules/geometry { Point }
import ../rules/hens { Hen }
import ../rules/society { Society }
import ../rules/yard { Yard }
import ./results { usual_society }

pub data SavedLedger { encounters: List<Encounter> }
pub data SavedMemory { owner: Hen, known: SavedLedger }
pub data SavedSociety is Json { results: SavedLedger, memories: List<SavedMemory> }
pub data SavedEggs { laid: List<Egg> }

pub data Save {
  seed: Int,
  day: Int,
  minute: Int,
  birds: List<Bird>,
  yard: Yard,
  society: SavedSociety,
  eggs: SavedEggs,
  diary: List<Entry>,
  squabbles: Int,
}

pub Save is Json

pub fn Save.new(game: Game) -> Save {
  json.try_decode<Save>(json.encode(game)) else panic("a Save has the layout of a Game")
}

// Returns none if the page would refuse it.
pub fn Save.load(self) -> Game? { read_saved(json.encode(self)) }

pub fn Save.game(self) -> Game { @load() else panic("this save breaks a rule") }

// Dawn in the yard as it was found, with this many hens in the coop. They get up after
// `asleep_for` minutes.
pub fn flock_of(
  size: Int,
  society: Society = usual_society(),
  day: Int = 1,
  asleep_for: Int = 0,
  seed: Int = 1,
) -> Save {
  birds = Hen.all[..size].map(hen => Bird.asleep(hen, asleep_for))
  var save = Save { ..Save(Game(seed)), day, birds }
  save.set_society(society)
  save
}

// The same at nightfall. Each hen has had all that she needs, and has laid unless she's `eggless`.
pub fn night_of(
  size: Int,
  society: Society = usual_society(),
  day: Int = 1,
  eggless: [Hen] = [],
) -> Save {
  var save = Save { ..flock_of(size, society, day), minute: nightfall }
  for edit bird in save.birds { (bird.eaten, bird.bathed) = (full_meal, full_bath) }
  for hen in Hen.all[..size].filter(it => not eggless.has(it)) { save.add_egg(hen, day) }

  save
}

pub fn Save.bird(self, hen: Hen) -> edit Bird { @birds[Int(hen)] }

// Puts this bird in place of the same hen's.
pub fn Save.put(edit self, bird: Bird) { @birds[Int(bird.hen)] = bird }

pub fn Save.set_society(edit self, society: Society) {
  @society = json.try_decode<SavedSociety>(json.encode(society)) else panic("the layouts differ")
}

// Makes these the flock's whole history, as if nobody had watched.
pub fn Save.set_results(edit self, results: [Encounter]) {
  @society.results.encounters = results
  for edit memory in @society.memories {
    memory.known.encounters = results.filter(it => it.involves(memory.owner))
  }
}

// Adds these to the record. Like set_results, it leaves nobody having watched anything.
pub fn Save.add_results(edit self, results: [Encounter]) {
  @set_results(@society.results.encounters + results)
}

// Its witnesses remember it, and nobody else does.
pub fn Save.add_sighting(edit self, seen: Encounter) {
  for hen in seen.witnesses { @society.memories[Int(hen)].known.encounters.push(seen) }
}

// It goes in the diary alone.
pub fn Save.add_meeting(edit self, encounter: Encounter, cause: Cause, at: Point) {
  @diary.push(Entry { minute: @minute, happening: :met(Meeting { encounter, cause, at }) })
}

// As if these two had never met. All else that's remembered stays.
pub fn Save.make_strangers(edit self, one: Hen, other: Hen) {
  @society.results.encounters.retain(it => not it.is_between(one, other))
  for edit memory in @society.memories {
    memory.known.encounters.retain(it => not it.is_between(one, other))
  }
}

// An egg of today's goes in the diary too, as it would in play.
pub fn Save.add_egg(edit self, hen: Hen, day: Int) {
  @eggs.laid.push(Egg { hen, day })
  if day == @day {
    @diary.push(Entry { minute: @minute, happening: :laid(hen) })
  }
}
