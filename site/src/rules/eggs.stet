// Every egg that has been laid.
import json { Json }
import ./hens { Hen }

pub data Egg { hen: Hen, day: Int }

// No hen has two eggs from the same day.
pub type Eggs { pub readonly laid: List<Egg> }
  // allow(slow-guard): Settling the flock takes some 150 eggs, and 365 days give under 5,000.
  claim every later in 0..@laid.size {
    every earlier in 0..later {
      @laid[earlier].hen != @laid[later].hen or @laid[earlier].day != @laid[later].day
    }
  }

pub Eggs is Json

pub fn Eggs.new() -> Eggs { Eggs { laid: [] } }

pub fn Eggs.has_laid(self, hen: Hen, day: Int) -> Bool { @laid.has(Egg { hen, day }) }

// Does nothing if she has already laid that day.
pub fn Eggs.lay(edit self, hen: Hen, day: Int) {
  claim @laid == if old @has_laid(hen, day) { old @laid } else { old @laid + [Egg { hen, day }] }

  if not @has_laid(hen, day) { @laid.push(Egg { hen, day }) }
}

// The hens whose eggs are in a day's basket, in the order that they laid.
pub fn Eggs.basket(self, day: Int) -> List<Hen> {
  claim every hen: Hen { result.has(hen) == @has_laid(hen, day) }
  claim result.all_distinct(hen => hen)

  @laid.filter(egg => egg.day == day).map(egg => egg.hen)
}

pub fn Eggs.total_of(self, hen: Hen) -> Int { @laid.count(egg => egg.hen == hen) }

test "a hen lays once a day, however often she tries" {
  var eggs = Eggs()
  for (hen, day) in [(Hen.ruby, 1), (:button, 1), (:ruby, 1), (:ruby, 2), (:ruby, 1)] {
    eggs.lay(hen, day)
  }

  expect eggs.basket(1) == [:ruby, :button] and eggs.basket(2) == [:ruby]
  expect eggs.basket(3).is_empty()
  expect eggs.total_of(:ruby) == 2 and eggs.total_of(:olive) == 0
}

test "each hen's eggs have a color of their own" {
  expect Set.of(Hen.all.map(hen => hen.egg)).size == Hen.all.size
}
