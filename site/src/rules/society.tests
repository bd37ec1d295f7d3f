const trio = [Hen.marigold, Hen.pepper, Hen.ruby]

test "strangers squabble once, and after that the loser gives way" {
  var society = Society()
  expect society.meet(:button, :duchess, Occasion {})?.manner == :squabble
  expect society.meet(:button, :duchess, Occasion { day: 2, onlookers: [:ruby] })
    == Encounter { winner: :duchess, loser: :button, manner: :gave_way, day: 2 }
}

test "a stare-down through the fence saves a squabble later" {
  var society = Society()
  expect society.meet(:olive, :ruby, Occasion { is_through_fence: true })?.manner == :stare_down
  expect society.meet(:olive, :ruby, Occasion {})?.manner == :gave_way
}

test "a circle that nobody has watched is at peace" {
  society = Society.settled(trio)
  expect society.results.has_beaten(:ruby, :marigold)
  expect trio.all(one => trio.all(other => not society.are_at_odds(one, other)))
}

test "a feud goes round a circle while it's watched, and ends when it isn't" {
  var society = Society()
  _ = society.meet(:marigold, :pepper, Occasion {})
  _ = society.meet(:pepper, :ruby, Occasion {})
  _ = society.meet(:ruby, :marigold, Occasion { onlookers: [:pepper] })
  expect society.are_at_odds(:pepper, :marigold)
  _ = society.meet(:pepper, :marigold, Occasion { onlookers: [:ruby] })
  expect society.are_at_odds(:ruby, :pepper) and not society.are_at_odds(:pepper, :marigold)
  _ = society.meet(:ruby, :pepper, Occasion {})
  expect trio.all(one => trio.all(other => not society.are_at_odds(one, other)))
}

test "two hens who each expect to lose settle nothing" {
  var society = Society()
  _ = society.meet(:marigold, :pepper, Occasion {})
  _ = society.meet(:pearl, :ruby, Occasion {})
  _ = society.meet(:ruby, :marigold, Occasion { onlookers: [:pepper] })
  _ = society.meet(:pepper, :pearl, Occasion { onlookers: [:ruby] })
  expect society.meet(:pepper, :ruby, Occasion {}) is none
}

type FewHens = Int where 0 <= it < 5
type Meeting { first: FewHens, second: FewHens, onlookers: List<FewHens>, luck: Luck }

test "both hens of a pair remember the result that the keeper has" (meetings: List<Meeting>) {
  var society = Society()
  for meeting in meetings {
    if meeting.first == meeting.second { continue }
    occasion = Occasion { onlookers: meeting.onlookers.map(at => Hen.all[at]), luck: meeting.luck }
    _ = society.meet(Hen.all[meeting.first], Hen.all[meeting.second], occasion)
  }

  for hen in Hen.all {
    expect society.memory_of(hen).known.encounters.filter(it => it.involves(hen))
      == society.results.encounters.filter(it => it.involves(hen))
  }
}
