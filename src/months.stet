// Which of the ledger's entries belong to a month.
import error
import settings
import time { YearMonth }
import zone { Zone }
import ./state { State }

// A month by the elevator's clocks. It includes `start`, and not `end`.
pub data Period { zone: Zone, start: Moment, end: Moment }

pub fn Period.of(month: YearMonth) -> Period {
  local = settings.Given<Zone>.get()
  next = error.found(month.plus_months(1))
  Period {
    zone: local,
    start: local.start_of_day(month.first_day()),
    end: local.start_of_day(next.first_day()),
  }
}

// The entries that are numbered from `first` up to, and not including, `end`. A sheet shows an
// unbroken run, so that each of its balances is one that the bin really held.
pub data Run { first: Int, end: Int }

pub fn Period.run_in(self, state: State) -> Run {
  Run { first: cut_at(state, @start), end: cut_at(state, @end) }
}

// Returns the number of the first entry that counts as coming at or after `moment`, which may be
// the next to be recorded. If the clock was once wrong, no cut may have all of the earlier dates on
// one side. So this is the first of the cuts that leave the fewest entries on the wrong side.
fn cut_at(state: State, moment: Moment) -> Int {
  late = state.entries.all_by(it => it.time).from(moment).keys().sorted()
  early_count = state.entries.size() - late.size

  // A cut before an early entry would do better after it, so it's before a late one or at the end.
  var best = state.entries.size() + 1, fewest_wrong = late.size
  for late_before, number in reverse late {
    early_before = number - 1 - late_before
    wrong = late_before + (early_count - early_before)
    if wrong <= fewest_wrong {
      best = number
      fewest_wrong = wrong
    }
  }

  best
}
