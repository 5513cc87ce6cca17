// How a bin's loads stand after its corrections, and what one more correction would do to it.
import ./entry { Change, Entry }
import ./replay { replay, Standing }
import ./stock { Movement, Stock, Weighing }

// Returns a bin's loads in the order recorded, each as its latest correction left it. `entries` has
// all of that bin's entries in order, with their numbers.
pub fn as_they_stand(entries: [(Int, Entry)]) -> List<Standing> {
  var latest = Map<Int, Weighing?>()
  for (_, entry) in entries {
    if entry.event is :correction(correction) { latest[correction.corrects] = correction.weighing }
  }

  entries.filter_map(((number, entry)) => {
    :load(booking) = entry.event else return none
    weighing = if latest.get(number) is some(corrected) { corrected } else { booking.weighing() }
    Standing { entry: number, terms: booking.terms, weighing }
  })
}

fn position_of(loads: [Standing], number: Int) -> Int {
  loads.find_where(load => load.entry == number) else panic("a load is among its bin's entries")
}

// The figures that load `number` has today, or none if it's voided.
pub fn load_now(entries: [(Int, Entry)], number: Int) -> Movement? {
  loads = as_they_stand(entries)
  at = position_of(loads, number)
  weighing = try loads[at].weighing
  {
    var stock = replay(loads[..at]).stock
    stock.book(loads[at].terms, weighing)
  } catch _ {
    panic("no correction leaves a load that would be refused")
  }
}

// What a bin holds after a correction, and what that correction has to book to get it there.
pub data Reworked { stock: Stock, change: Change }

pub data NoChange {}

// Works out a bin that has `held` again, as if load `number` had had this weighing from the start,
// or had never been recorded if there's none.
pub fn rework(entries: [(Int, Entry)], held: Stock, number: Int, weighing: Weighing?) -> Reworked {
  var loads = as_they_stand(entries)
  at = position_of(loads, number)
  if loads[at].weighing == weighing { fail NoChange {} }
  loads[at].weighing = weighing

  right = replay(loads)
  change = Change {
    wet: right.stock.wet - held.wet,
    shrink: right.shrink - entries.sum(((_, entry)) => entry.event.change().shrink),
    dry: right.stock.dry - held.dry,
  }

  Reworked { stock: right.stock, change }
}
