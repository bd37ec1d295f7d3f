// The twelve hens, and how a contest between two of them comes out.

// How a hen fights. Each style has the edge over one other, which is where circles come from.
pub type Style = pecker | starer | flapper

pub table Style.gets_the_better_of(self) -> Style {
  :pecker  => :starer
  :starer  => :flapper
  :flapper => :pecker
}

// The hens are in the order that they come to the yard.
pub table Hen | label: Str | breed: Str         | egg: Str     | style: Style | grit: Int {
  duchess     | "Duchess"  | "Light Brahma"     | "tan"        | :starer      | 21
  marigold    | "Marigold" | "Buff Orpington"   | "peach"      | :starer      | 14
  pepper      | "Pepper"   | "Barred Rock"      | "pink"       | :flapper     | 14
  ruby        | "Ruby"     | "Rhode Island Red" | "brown"      | :pecker      | 14
  juniper     | "Juniper"  | "Blue Ameraucana"  | "blue"       | :flapper     | 6
  button      | "Button"   | "Silkie"           | "cream"      | :pecker      | 6
  olive       | "Olive"    | "Olive Egger"      | "olive"      | :starer      | 6
  cocoa       | "Cocoa"    | "Copper Marans"    | "chocolate"  | :pecker      | 21
  pearl       | "Pearl"    | "White Leghorn"    | "white"      | :flapper     | 11
  hazel       | "Hazel"    | "Welsummer"        | "terracotta" | :flapper     | 21
  clover      | "Clover"   | "Cream Legbar"     | "mint"       | :pecker      | 4
  damson      | "Damson"   | "Croad Langshan"   | "plum"       | :pecker      | 16
}

const style_edge = 4
pub const most_luck = 4

// Luck favors the first hen of a contest when it's positive, and the second when it's negative.
pub type Luck = Int where -most_luck <= it <= most_luck

fn Hen.strength_against(self, rival: Hen) -> Int {
  if @style.gets_the_better_of() == rival.style { @grit + style_edge } else { @grit }
}

// Grit, style and luck decide who wins once both hens have challenged. They have no say in whether
// a hen challenges.
pub fn Hen.wins_contest(self, rival: Hen, luck: Luck) -> Bool {
  @strength_against(rival) + luck >= rival.strength_against(self)
}

test "three hens of equal grit beat each other in a circle" {
  for (winner, loser) in [(Hen.marigold, Hen.pepper), (:pepper, :ruby), (:ruby, :marigold)] {
    expect winner.wins_contest(loser, 0) and not loser.wins_contest(winner, 0)
  }
}

test "luck can upset a close contest, but not a lopsided one" {
  expect Hen.pepper.wins_contest(:marigold, most_luck)
  expect not Hen.button.wins_contest(:duchess, most_luck)
}
