// The stored data, and the rules that every change to it has to pass.
import server/saved_state { Tx }
import server/store

const name_characters = ascii_set_where(c => c is 'a'..='z' | 'A'..='Z' | '0'..='9' | '-' | '_')

// A bin's name appears in paths and in the names of downloads, so it's kept to plain characters.
pub type BinName = Text
  where 1 <= it.size <= 40 and it.bytes.all(c => name_characters.has(c)),
    "must be 1 to 40 letters, digits, - or _"

pub data Bin {}

pub type State {
  pub bins: store.Table<Text, Bin, store.InMemory, BinIndexes> = store.Table(),  // by name
}

pub State is store.Tables

pub const database = saved_state.Database<State>.new()

// Bins called "North" and "north" would be mixed up at the scale house.
pub data BinIndexes { pub lower_name: store.Index<Text> }

BinIndexes is store.Indexes<Text, Bin> {
  fn add_keys(edit self, name: Text, _bin: Bin) { @lower_name.add_unique(name.lower_ascii()) }
}

pub State is saved_state.Stored {
  fn rules(before: State, after: State, edit tx: Tx) {
    State { bins } = after

    bins_stay = bins.all_changes(before.bins, (_, _, new_bin) => new_bin is not none)
    tx.guard_rule("a bin is never removed", bins_stay)
  }
}
