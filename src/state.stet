// The stored data. The rules that every change to it has to pass are in state_rules.stet.
part state_rules

import server/saved_state { Tx }
import server/store
import ./blend { Blend }
import ./entry { Booking, Correction, Entry, Event }
import ./history { Reworked }
import ./shrink { usual_terms, Bushels, Terms, Weight }
import ./stock { Movement, Stock }
import ./used_key { UsedKey }

const name_characters = ascii_set_where(c => c is 'a'..='z' | 'A'..='Z' | '0'..='9' | '-' | '_')

// A bin's name appears in paths and in the names of downloads, so it's kept to plain characters.
pub type BinName = Text
  where 1 <= it.size <= 40 and it.bytes.all(c => name_characters.has(c)),
    "must be 1 to 40 letters, digits, - or _"

pub data Bin { stock: Stock }

pub type State {
  pub bins: store.Table<Text, Bin, store.InMemory, BinIndexes> = store.Table(),  // by name
  // by number, from 1
  pub entries: store.Table<Int, Entry, store.InMemory, EntryIndexes> = store.Table(),
  pub terms: Terms = usual_terms,
  pub bins_removed: Int = 0,
  pub keys: store.Table<Text, UsedKey> = store.Table(),  // by idempotency key
}

pub State is store.Tables

// How many times the bins have changed, by an addition, a removal or an entry. A bin that's gone
// counts twice, since it was added and then removed. If it counted once, its removal would leave
// this as it was, and the screen wouldn't be told.
pub fn State.revision(self) -> Int {
  bins_ever_added = @bins.size() + @bins_removed
  bins_ever_added + @bins_removed + @entries.size()
}

pub fn State.has_entries_in(self, name: Str) -> Bool { @entries.count_by(it => it.bin, name) > 0 }

// Whether the latest correction of the entry with this number is a void.
pub fn State.is_voided(self, number: Int) -> Bool {
  claim result == @stands_voided(number)

  corrections = @entries.all_with_key(it => it.corrects, number).to_list()
  (_, latest) = corrections.last() else return false
  latest.event is :correction(correction) and correction.weighing is none
}

// Some correction voids the load with this entry number, and no later one corrects it.
pub spec fn State.stands_voided(self, entry: Int) -> Bool {
  any number: Int {
    @correction_at(number) is some(void)
      and void.corrects == entry
      and void.weighing is none
      and every later: Int {
        if later > number { @correction_at(later)?.corrects != some(entry) }
      }
  }
}

spec fn State.correction_at(self, number: Int) -> Correction? {
  if @entries.row(number)?.event is some(:correction(correction)) { correction } else { none }
}

// Saves the next entry along with the bin as it left it, and returns the entry's number.
pub fn State.record(edit self, name: Str, bin: Bin, take event: Event, at: Moment) -> Int {
  number = @entries.size() + 1
  @entries.insert(number, Entry { bin: name, at, event, moisture_after: bin.stock.moisture() })
  @bins.put(name, bin)
  number
}

// A bin's entries in order, with their numbers.
pub fn State.entries_of(self, name: Str) -> List<(Int, Entry)> {
  claim identical(result, @entries.entries().filter(((_, entry)) => entry.bin == name))

  found = @entries.all_with_key(it => it.bin, name).to_list()
  spec wanted = @entries.entries().filter(((_, entry)) => entry.bin == name)
  prove every row in found { wanted.has(row) }
  prove every row in wanted { found.has(row) }
  proof same_members_sorted(found, wanted, (a, b) => a.0 < b.0)
  found
}

pub const database = saved_state.Database<State>.new()

// Bins called "North" and "north" would be mixed up at the scale house.
pub data BinIndexes { pub lower_name: store.Index<Text> }

BinIndexes is store.Indexes<Text, Bin> {
  fn add_keys(edit self, name: Text, _bin: Bin) { @lower_name.add_unique(name.lower_ascii()) }
}

pub data EntryIndexes {
  pub time: store.Index<Moment>,
  pub bin: store.Index<Text>,
  pub corrects: store.Index<Int>,
}

EntryIndexes is store.Indexes<Int, Entry> {
  fn add_keys(edit self, _number: Int, entry: Entry) {
    @time.add(entry.at)
    @bin.add(entry.bin)
    if entry.event is :correction(correction) { @corrects.add(correction.corrects) }
  }
}
