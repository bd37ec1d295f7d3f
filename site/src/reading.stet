// Where the notebook is open.
import ./play
import ./rules/hens { Hen }

pub table Section | label: Str {
  ranking         | "Ranking"
  hens            | "Hens"
  diary           | "Diary"
}

pub var section = Section.ranking
var studied_hen: Hen? = none

// The hen whose page is open.
pub live studied = if @studied_hen is some(hen) { play.current.bird(hen) } else { none }

pub fn turn_to(next: Section) { (@section, @studied_hen) = (next, none) }

pub fn study(hen: Hen) { (@section, @studied_hen) = (:hens, hen) }
