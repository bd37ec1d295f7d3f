import ./rules/diary { Cause }
import ./rules/geometry { Point }

fn told(manner: Manner, cause: Cause) -> Text {
  meeting(Meeting {
    encounter: Encounter { winner: :ruby, loser: :olive, manner },
    cause,
    at: Point(0, 0),
  })
}

test "the diary names the winner and the loser the right way round" {
  expect told(:stare_down, :first_meeting) == "Ruby stared Olive down through the fence."
  expect told(:squabble, :rematch) == "Ruby beat Olive in a rematch."
  expect told(:gave_way, :jealousy) == "Ruby made Olive wait her turn."
  expect told(:gave_way, :first_meeting) == "Olive gave way to Ruby without a contest."
}

test "a hen's reasons name the encounter that she goes by" {
  encounter = Encounter { winner: :ruby, loser: :olive, day: 4 }
  expect reason(:saw_her_lose(encounter))
    == "“I saw her lose to Ruby on day 4, and I've beaten Ruby.”"
  expect reason(:lost_to_her(encounter)) == "“She beat me in a squabble on day 4.”"
  expect reason(:beat_her(Encounter { ..encounter, day: 0 }))
    == "“I beat her in a squabble long ago.”"
}
