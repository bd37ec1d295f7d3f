// Helpers that several files of tests share.
import ./encounters { Encounter, Ledger }
import ./hens { Hen }

// Each pair is a winner and then a loser.
pub fn results_of(pairs: [(Hen, Hen)]) -> Ledger {
  var results = Ledger()
  for (winner, loser) in pairs {
    if winner != loser { results.record(Encounter { winner, loser }) }
  }

  results
}
