// How a bin's loads stand after its corrections, and what one more correction would do to it.
import ./entry { Correction, Entry }
import ./replay { bin_given, replay, Standing }
import ./stock { Change, Movement, Stock, Weighing }

// Returns a bin's loads in the order recorded, each as its latest correction left it. `entries` has
// all of that bin's entries in order, with their numbers.
pub fn as_they_stand(entries: [(Int, Entry)]) -> List<Standing> {
  claim result == standing(entries)

  var latest = Map<Int, Weighing?>()
  for at, (_, entry) in entries {
    invariant every number: Int { latest.get(number) == last_correction(entries[..at], number) }

    if entry.event is :correction(correction) { latest[correction.corrects] = correction.weighing }
  }

  entries.filter_map(((number, entry)) => {
    :load(booking) = entry.event else return none
    weighing = if latest.get(number) is some(corrected) { corrected } else { booking.weighing() }
    Standing { entry: number, terms: booking.terms, weighing }
  })
}

// The figures that load `number` has today, or none if it's voided.
pub fn load_now(entries: [(Int, Entry)], number: Int) -> Movement? {
  loads = as_they_stand(entries)
  at = loads.find_where(load => load.entry == number)
    else panic("a load is among its bin's entries")
  weighing = try loads[at].weighing
  {
    var stock = replay(loads[..at]).stock
    stock.book(loads[at].terms, weighing)
  } catch _ {
    panic("no correction leaves a load that would be refused")
  }
}

// What a bin holds after a correction, and what that correction has to book to get it there.
pub data Reworked { stock: Stock, change: Change }

pub data NoChange {}

// Works out a bin that has `held` again, as if load `number` had had this weighing from the start,
// or had never been recorded if there's none.
pub fn rework(entries: [(Int, Entry)], held: Stock, number: Int, weighing: Weighing?) -> Reworked {
  spec asked = amended(standing(entries), number, weighing)
  claim (fails NoChange {}) == (asked == standing(entries))
  claim succeeds == (asked != standing(entries) and bin_given(asked) is not none)
  claim if succeeds { bin_given(asked) == some(result.stock) }

  loads = as_they_stand(entries)
  right_loads =
    loads.map(load => if load.entry == number { Standing { ..load, weighing } } else { load })
  if right_loads == loads { fail NoChange {} }

  right = replay(right_loads)
  change = Change {
    wet: right.stock.wet - held.wet,
    shrink: right.shrink - entries.sum(((_, entry)) => entry.event.change().shrink),
    dry: right.stock.dry - held.dry,
  }

  Reworked { stock: right.stock, change }
}

// The weighing that the last of these entries to correct this load gave it, if any did.
spec fn last_correction(entries: [(Int, Entry)], number: Int) -> Weighing?? {
  (_, last) = entries.last() else return none
  if last.event is :correction(correction) and correction.corrects == number {
    some(correction.weighing)
  } else {
    last_correction(entries[..entries.size - 1], number)
  }
}

// Every load keeps its place and its terms, and is as recorded unless it has been corrected.
pub spec fn standing(entries: [(Int, Entry)]) -> [Standing] { loads_in(entries, entries) }

// The loads in `part`, as the corrections in `whole` leave them.
spec fn loads_in(part: [(Int, Entry)], whole: [(Int, Entry)]) -> [Standing] {
  part.filter_map(((number, entry)) => match (entry.event, last_correction(whole, number)) {
    (:load(booking), none) =>
      some(Standing { entry: number, terms: booking.terms, weighing: booking.weighing() })
    (:load(booking), some(weighing)) =>
      some(Standing { entry: number, terms: booking.terms, weighing })
    (:correction(_), _) => none
  })
}

pub spec fn amended(loads: [Standing], number: Int, weighing: Weighing?) -> [Standing] {
  loads.map(load => if load.entry == number { Standing { ..load, weighing } } else { load })
}

// Once a correction is on record, the loads stand as they did when it was worked out.
pub proof fn latest_correction_stands(entries: [(Int, Entry)], number: Int, entry: Entry) {
  claim if entry.event is :correction(correction) {
    standing(entries + [(number, entry)])
      == amended(standing(entries), correction.corrects, correction.weighing)
  }

  if entry.event is :correction(correction) {
    amends_each_load(entries, entries, number, entry, correction)
  }
}

proof fn amends_each_load(
  part: [(Int, Entry)],
  whole: [(Int, Entry)],
  number: Int,
  entry: Entry,
  correction: Correction,
) {
  require entry.event == :correction(correction)
  claim loads_in(part, whole + [(number, entry)])
    == amended(loads_in(part, whole), correction.corrects, correction.weighing)

  if part.size > 0 {
    amends_each_load(part[..part.size - 1], whole, number, entry, correction)
  }
}
