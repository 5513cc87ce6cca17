// What a bin held at each point in the ledger.
import ./entry { Entry }
import ./shrink { Bushels, Moisture }
import ./state { Bin, State }

pub data Balance { wet: Bushels, dry: Bushels, moisture: Moisture? }

pub fn Balance.add(edit self, entry: Entry) {
  change = entry.event.change()
  @wet += change.wet
  @dry += change.dry
  @moisture = entry.moisture_after
}

// What a bin held before the entry with this number. This works back from what it holds now, so a
// recent month is quick however long the ledger is.
pub fn Balance.before(state: State, name: Str, bin: Bin, number: Int) -> Balance {
  var wet = Bushels(bin.stock.wet), dry = Bushels(bin.stock.dry)
  for row in state.entries.all_with_key(it => it.bin, name).reversed() {
    entry = row.value()
    if row.key() < number { return Balance { wet, dry, moisture: entry.moisture_after } }
    change = entry.event.change()
    wet -= change.wet
    dry -= change.dry
  }

  Balance { wet, dry, moisture: none }
}
