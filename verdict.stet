// Decides whether a machine passes burn-in.

pub module

must only panic explicitly

import maps
import ./tally { Location, Tally }

// The most errors that are allowed. A tally that equals its budget passes.
pub data Budget { rank: Size, machine: Size }

pub type Verdict = pass | reject(replace: Location)

pub fn Budget.rank_is_over(self, errors: Size) -> Bool { errors > @rank }
pub fn Budget.machine_is_over(self, errors: Size) -> Bool { errors > @machine }

pub fn judge(tally: Tally, budget: Budget) -> Verdict {
  claim never panics

  // A machine passes exactly when it's within its budget, and so is each of its ranks.
  claim (result is :pass)
    == (tally.errors <= budget.machine and every _, slot in tally.slots {
      every _, errors in slot.ranks { errors <= budget.rank }
    })

  // Bad memory never ships, going by the entries and not by the tallies.
  claim if result is :pass {
    tally.counted.size <= budget.machine and every _, at in tally.counted {
      maps.count(tally.counted, other => other.slot == at.slot and other.rank == at.rank)
        <= budget.rank
    }
  }

  // Nobody is told to replace a clean rank, or a better one while a worse one stays.
  claim if result is :reject(at) {
    tally.errors_at(at) is some(most) and most > 0 and no_rank_exceeds(tally, most)
  }

  // With no errors at all, a machine is within any budget.
  worst = worst_rank(tally) else return :pass
  if budget.rank_is_over(worst.errors) or budget.machine_is_over(tally.errors) {
    :reject(worst.location)
  } else {
    :pass
  }
}

spec fn no_rank_exceeds(tally: Tally, limit: Int) -> Bool {
  every _, slot in tally.slots {
    every _, errors in slot.ranks { errors <= limit }
  }
}

data RankTally { location: Location, errors: Size }

// Finds the rank with the most errors, and on a tie the first in the layout. Returns none if no
// rank has any.
fn worst_rank(tally: Tally) -> RankTally? {
  claim no_rank_exceeds(tally, result?.errors else 0)
  claim if result is some(found) {
    found.errors > 0 and tally.errors_at(found.location) == found.errors
  }

  var worst: RankTally? = none
  for name, slot in tally.slots {
    for rank, errors in slot.ranks {
      if errors > (worst?.errors else 0) {
        worst = RankTally { location: Location { slot: name, rank }, errors }
      }
    }
  }

  worst
}
