// What the page tells of a finished trial.
import ./life/outcomes { Outcomes }

// `gates` goes by exit. `previous` is the score of the last trial to finish before this one, and
// `best` is the highest so far, counting this one's.
pub type Report {
  pub readonly gates: List<Outcomes>,
  pub readonly previous: Int?,
  pub readonly best: Int,
  pub readonly is_new_best: Bool,
}

pub fn Report.of(gates: List<Outcomes>, last: Report?) -> Report {
  spec dry = gates.sum(gate => gate.dry)
  claim result.gates == gates and result.score() == dry
  claim if last is some(earlier) {
    result.previous == earlier.score()
      and result.best == max(earlier.best, dry)
      and result.is_new_best == (dry > earlier.best)
  } else {
    result.previous is none and result.best == dry and result.is_new_best
  }

  score = outcomes.total(gates).dry
  earlier = last else return Report { gates, previous: none, best: score, is_new_best: true }
  Report {
    gates,
    previous: earlier.score(),
    best: max(earlier.best, score),
    is_new_best: score > earlier.best,
  }
}

pub fn Report.score(self) -> Int { outcomes.total(@gates).dry }
