// The stored data, and the rules that every change to it has to pass.
import server/saved_state { Tx }
import server/store
import ./blend { Blend }
import ./entry { Booking, Correction, Entry, Event }
import ./history { Reworked }
import ./shrink { usual_terms, Terms, Weight }
import ./stock { Movement, Stock }
import ./used_key { UsedKey }

const name_characters = ascii_set_where(c => c is 'a'..='z' | 'A'..='Z' | '0'..='9' | '-' | '_')

// A bin's name appears in paths and in the names of downloads, so it's kept to plain characters.
pub type BinName = Text
  where 1 <= it.size <= 40 and it.bytes.all(c => name_characters.has(c)),
    "must be 1 to 40 letters, digits, - or _"

pub data Bin { stock: Stock }

pub type State {
  pub bins: store.Table<Text, Bin, store.InMemory, BinIndexes> = store.Table(),  // by name
  // by number, from 1
  pub entries: store.Table<Int, Entry, store.InMemory, EntryIndexes> = store.Table(),
  pub terms: Terms = usual_terms,
  pub bins_removed: Int = 0,
  pub keys: store.Table<Text, UsedKey> = store.Table(),  // by idempotency key
}

pub State is store.Tables

// A number that rises with each change to the bins, as `rules` shows.
pub fn State.revision(self) -> Int {
  bins_added = @bins.size() + @bins_removed
  bins_added + @bins_removed + @entries.size()
}

pub fn State.has_entries_in(self, name: Str) -> Bool { @entries.count_by(it => it.bin, name) > 0 }

// Whether the latest correction of the entry with this number is a void.
pub fn State.is_voided(self, number: Int) -> Bool {
  claim result == @stands_voided(number)

  corrections = @entries.all_with_key(it => it.corrects, number).to_list()
  (_, latest) = corrections.last() else return false
  latest.event is :correction(correction) and correction.weighing is none
}

// Some correction voids the load with this entry number, and no later one corrects it.
pub spec fn State.stands_voided(self, entry: Int) -> Bool {
  any number: Int {
    @correction_at(number) is some(void)
      and void.corrects == entry
      and void.weighing is none
      and every later: Int {
        if later > number { @correction_at(later)?.corrects != some(entry) }
      }
  }
}

spec fn State.correction_at(self, number: Int) -> Correction? {
  if @entries.row(number)?.event is some(:correction(correction)) { correction } else { none }
}

// Saves the next entry along with the bin as it left it, and returns the entry's number.
pub fn State.record(edit self, name: Str, bin: Bin, take event: Event, at: Moment) -> Int {
  number = @entries.size() + 1
  @entries.insert(number, Entry { bin: name, at, event, moisture_after: bin.stock.moisture() })
  @bins.put(name, bin)
  number
}

// A bin's entries in order, with their numbers.
pub fn State.entries_of(self, name: Str) -> List<(Int, Entry)> {
  claim identical(result, @entries.entries().filter(((_, entry)) => entry.bin == name))

  found = @entries.all_with_key(it => it.bin, name).to_list()
  spec wanted = @entries.entries().filter(((_, entry)) => entry.bin == name)
  prove every row in found { wanted.has(row) }
  prove every row in wanted { found.has(row) }
  proof same_members_sorted(found, wanted, (a, b) => a.0 < b.0)
  found
}

pub const database = saved_state.Database<State>.new()

// Bins called "North" and "north" would be mixed up at the scale house.
pub data BinIndexes { pub lower_name: store.Index<Text> }

BinIndexes is store.Indexes<Text, Bin> {
  fn add_keys(edit self, name: Text, _bin: Bin) { @lower_name.add_unique(name.lower_ascii()) }
}

pub data EntryIndexes {
  pub time: store.Index<Moment>,
  pub bin: store.Index<Text>,
  pub corrects: store.Index<Int>,
}

EntryIndexes is store.Indexes<Int, Entry> {
  fn add_keys(edit self, _number: Int, entry: Entry) {
    @time.add(entry.at)
    @bin.add(entry.bin)
    if entry.event is :correction(correction) { @corrects.add(correction.corrects) }
  }
}

pub State is saved_state.Stored {
  fn rules(before: State, after: State, edit tx: Tx) {
    State { bins, entries, terms: _, bins_removed: _, keys } = after

    grain_stays = bins.all_changes(before.bins, (_, old_bin, new_bin) => {
      new_bin is not none or old_bin?.stock.wet == some(0)
    })

    kept_grain_stays = tx.keeps_rule("a bin with grain is never removed", grain_stays)
    proved require kept_grain_stays

    used_bins_stay = bins.all_changes(before.bins, (name, _, new_bin) => {
      new_bin is not none or not after.has_entries_in(name)
    })

    kept_used_bins_stay = tx.keeps_rule("a bin with entries is never removed", used_bins_stay)

    // **No lost history.** The sheets list entries by bin, and a new bin could take over the name.
    proved require kept_used_bins_stay

    entries_stay = entries.all_old_rows(before.entries, _ => false)
    kept_entries_stay = tx.keeps_rule("an entry is never edited or removed", entries_stay)

    // **A fixed record.** An entry that was recorded stays as it was.
    proved require kept_entries_stay

    dry_adds_up = entries.totals_match(
      before.entries,
      key: entry => entry.bin,
      amount: entry => entry.event.change().dry.units,
      totals: bins,
      totals_before: before.bins,
      total: bin => bin.stock.dry.units,
    )

    kept_dry_adds_up = tx.keeps_rule("a bin's dry bushels are the sum of its entries", dry_adds_up)

    // **The books balance.** Dry bushels are the deliveries' minus the withdrawals', as corrected.
    proved require kept_dry_adds_up

    wet_adds_up = entries.totals_match(
      before.entries,
      key: entry => entry.bin,
      amount: entry => entry.event.change().wet.units,
      totals: bins,
      totals_before: before.bins,
      total: bin => bin.stock.wet.units,
    )

    kept_wet_adds_up = tx.keeps_rule("a bin's wet bushels are the sum of its entries", wet_adds_up)
    proved require kept_wet_adds_up

    at_the_blend = entries.all_changes(before.entries, (_, _, new_entry) => {
      entry = new_entry else return true
      :load(booking) = entry.event else return true
      booking.kind is :delivery
        or before.bins.get(entry.bin)?.stock.moisture() == some(booking.movement.moisture)
    })

    kept_at_the_blend = tx.keeps_rule("a withdrawal is at its bin's blended moisture", at_the_blend)
    proved require kept_at_the_blend

    shrunk_by_terms = entries.all_changes(before.entries, (_, _, new_entry) => {
      entry = new_entry else return true
      :load(Booking { terms, movement, .. }) = entry.event else return true
      terms == before.terms
        and terms.shrink(movement.wet, movement.moisture) == some(movement.shrink)
    })

    kept_shrunk_by_terms = tx.keeps_rule("a load is shrunk by the terms in force", shrunk_by_terms)
    proved require kept_shrunk_by_terms

    less_shrink = entries.all_changes(before.entries, (_, _, new_entry) => {
      entry = new_entry else return true
      :load(booking) = entry.event else return true
      bin = bins.get(entry.bin) else return false
      is_booked_less_shrink(booking, bin.stock)
    })

    kept_less_shrink = tx.keeps_rule("a load is booked at wet minus shrink", less_shrink)

    // **No made-up bushels.** The books balance on dry figures that follow from the scale's.
    proved require kept_less_shrink

    blend_follows = entries.all_changes(before.entries, (_, _, new_entry) => {
      entry = new_entry else return true
      :load(booking) = entry.event else return true
      old_bin = before.bins.get(entry.bin) else return false
      new_bin = bins.get(entry.bin) else return false
      is_blended_by(booking, old_bin.stock, new_bin.stock)
    })

    kept_blend_follows = tx.keeps_rule("a bin's blend follows its entry", blend_follows)

    // **A true blend.** Its average and its extremes come from the loads that were recorded.
    proved require kept_blend_follows

    reworks_its_bin = entries.all_changes(before.entries, (_, _, new_entry) => {
      entry = new_entry else return true
      :correction(correction) = entry.event else return true
      bin = bins.get(entry.bin) else return false
      entries.size() == before.entries.size() + 1
        and is_reworked_by(correction, before, entry.bin, bin.stock)
    })

    kept_reworks_its_bin = tx.keeps_rule("a correction reworks its load's bin", reworks_its_bin)

    // **As if right from the start.** It's the only entry in its change, so it misses no other.
    proved require kept_reworks_its_bin

    notes_the_blend = entries.all_changes(before.entries, (_, _, new_entry) => {
      entry = new_entry else return true
      bin = bins.get(entry.bin) else return false
      entry.moisture_after == bin.stock.moisture()
    })

    kept_notes_the_blend = tx.keeps_rule("an entry notes the moisture it left", notes_the_blend)
    proved require kept_notes_the_blend

    // By the totals above, wet bushels only move with an entry. So this covers the rest of a stock.
    // Only a correction can change that and leave the wet bushels as they were.
    needs_entry = bins.all_changes(before.bins, (name, old_bin, new_bin) => {
      old_bin?.stock.wet != new_bin?.stock.wet
        or old_bin?.stock == new_bin?.stock
        or (entries.get(before.entries.size() + 1) is some(entry)
          and entry.bin == name
          and entry.event is :correction(_))
    })

    kept_needs_entry = tx.keeps_rule("a bin's stock changes only with an entry", needs_entry)
    proved require kept_needs_entry

    screen_is_told =
      bins.all_changes(before.bins, (_, _, _) => after.revision() > before.revision())
    kept_screen_is_told = tx.keeps_rule("a change to a bin raises the revision", screen_is_told)

    // **No silent change.** The live screen watches the revision.
    proved require kept_screen_is_told

    // Otherwise two changes could cancel out before the screen looks.
    never_falls = after.revision() >= before.revision()
    kept_never_falls = tx.keeps_rule("the revision never falls", never_falls)
    proved require kept_never_falls

    // The sheets rely on the numbers for the order that entries were recorded in.
    in_turn = entries.all_changes(before.entries, (number, _, _) => {
      before.entries.size() < number <= entries.size()
    })

    kept_in_turn = tx.keeps_rule("entries are numbered in turn", in_turn)
    proved require kept_in_turn

    dated_now = entries.all_new_values(before.entries, entry => entry.at, at => at == tx.now)
    kept_dated_now = tx.keeps_rule("an entry is dated when it's recorded", dated_now)
    proved require kept_dated_now

    keys_stay = keys.all_old_rows(before.keys, _ => false)
    kept_keys_stay = tx.keeps_rule("a used key is never edited or removed", keys_stay)

    // **Used for good.** Nothing frees a key for a second write, or changes its first answer.
    proved require kept_keys_stay
  }
}

// Whether this load alone takes a bin from the wet bushels and blend that it `held` to those that
// are `left`. So one change can't book two loads in the same bin.
fn is_blended_by(booking: Booking, held: Stock, left: Stock) -> Bool {
  Movement { wet, moisture, .. } = booking.movement
  if left.wet != held.wet + booking.change().wet { return false }
  match (booking.kind, held.blend) {
    (:delivery, none) => left.blend == some(Blend.of(wet, moisture))
    (:delivery, some(blend)) => left.blend == some(blend.mixed(Weight(held.wet), wet, moisture))
    (:withdrawal, _) => left.wet == 0 or left.blend == held.blend
  }
}

// Whether a correction is of a load in the bin with this name, and books and leaves just what comes
// of working that bin out again from the start.
fn is_reworked_by(correction: Correction, before: State, name: Str, left: Stock) -> Bool {
  Correction { corrects, weighing, change, .. } = correction
  corrected = before.entries.get(corrects) else return false
  :load(booking) = corrected.event else return false
  if corrected.bin != name or not booking.can_become(weighing) { return false }
  held = before.bins.get(name) else return false
  right = history.rework(before.entries_of(name), held.stock, corrects, weighing) catch _ {
    return false
  }

  right == Reworked { stock: left, change }
}

// Whether a load's dry bushels are right, given the stock that it `left` in its bin. A withdrawal
// may be lowered only to leave no dry bushels, and raised only to leave as many as wet ones. The
// totals then fix by how much.
fn is_booked_less_shrink(booking: Booking, left: Stock) -> Bool {
  Movement { wet, shrink, dry, .. } = booking.movement
  match booking.kind {
    :delivery => dry == wet - shrink
    :withdrawal => dry == wet - shrink
      or (dry < wet - shrink and left.dry == 0)
      or (dry > wet - shrink and left.dry == left.wet)
  }
}
