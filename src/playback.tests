// Plays a series of runs through a new ledger, for the tests that look at what each one did.
import ./charity { Charity }
import ./gifts { Gift }
import ./ledger { Day, Ledger, Work }
import ./samples { day, shelter }

pub data Run { rows: List<Gift>, day: Day }

// A run, the ledger on each side of it, and its work.
pub data Step { rows: List<Gift>, day: Day, before: Ledger, after: Ledger, work: Work }

pub fn play(runs: [Run], charity: Charity) -> List<Step> {
  var steps = List<Step>()
  for run in runs {
    before = steps.last()?.after else Ledger()
    outcome = before.advance(run.rows, charity, run.day)
    steps.push(Step {
      rows: run.rows,
      day: run.day,
      before,
      after: outcome.ledger,
      work: outcome.work,
    })
  }

  steps
}

// Runs on each export in turn, ten days apart, and returns the last run's work.
pub fn last_work(exports: [List<Gift>], missing_are_void: Bool = false) -> Work {
  var runs = List<Run>()
  for at, rows in exports {
    runs.push(Run { rows, day: Day { today: day(10 * (at + 1)), missing_are_void } })
  }

  play(runs, shelter())[runs.size - 1].work
}
