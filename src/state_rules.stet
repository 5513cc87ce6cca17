// The rules that every change to the stored data has to pass. Each is checked at every write, and
// proved of every route. They're under the names that NOTES.md gives them, and in its order.
part of state

pub State is saved_state.Stored {
  fn rules(before: State, after: State, edit tx: Tx) {
    // This names every field, so that a new one can't be added without a look at the rules.
    State { bins: _, entries: _, terms: _, bins_removed: _, keys: _ } = after

    keep_record_fixed(before, after, edit tx)
    keep_books_balanced(before, after, edit tx)
    keep_blend_true(before, after, edit tx)
    keep_wet_minus_shrink(before, after, edit tx)
    keep_right_from_start(before, after, edit tx)
    keep_screen_live(before, after, edit tx)

    // **One write for a key.** Nothing frees a key for a second write, or changes its first answer.
    keys_stay = after.keys.all_old_rows(before.keys, _ => false)
    kept_keys_stay = tx.keeps_rule("a used key is never edited or removed", keys_stay)

    // Keep a `proved require` in this function. It's what passes those of the functions above on to
    // the routes, which can prove them.
    proved require kept_keys_stay
  }
}

// **A fixed record.**
fn keep_record_fixed(before: State, after: State, edit tx: Tx) {
  kept_entries_stay =
    tx.keeps_rule("an entry is never edited or removed", entries_stay(before, after))
  proved require kept_entries_stay

  kept_in_turn = tx.keeps_rule("entries are numbered in turn", entries_are_in_turn(before, after))
  proved require kept_in_turn

  kept_dated =
    tx.keeps_rule("an entry is dated when it's recorded", entries_are_dated(before, after, tx.now))
  proved require kept_dated

  kept_grain_stays =
    tx.keeps_rule("a bin with grain is never removed", bins_with_grain_stay(before, after))
  proved require kept_grain_stays

  kept_used_bins_stay =
    tx.keeps_rule("a bin with entries is never removed", bins_with_entries_stay(before, after))
  proved require kept_used_bins_stay
}

fn entries_stay(before: State, after: State) -> Bool {
  after.entries.all_old_rows(before.entries, _ => false)
}

// The sheets rely on the numbers for the order that entries were recorded in.
fn entries_are_in_turn(before: State, after: State) -> Bool {
  after.entries.all_changes(before.entries, (number, _, _) => {
    before.entries.size() < number <= after.entries.size()
  })
}

fn entries_are_dated(before: State, after: State, now: Moment) -> Bool {
  after.entries.all_new_values(before.entries, entry => entry.at, at => at == now)
}

fn bins_with_grain_stay(before: State, after: State) -> Bool {
  after.bins.all_changes(before.bins, (_, old_bin, new_bin) => {
    new_bin is not none or old_bin?.stock.wet == some(0)
  })
}

// The sheets list entries by bin, and a new bin could take over the name.
fn bins_with_entries_stay(before: State, after: State) -> Bool {
  after.bins.all_changes(before.bins, (name, _, new_bin) => {
    new_bin is not none or not after.has_entries_in(name)
  })
}

// **The books balance.**
fn keep_books_balanced(before: State, after: State, edit tx: Tx) {
  kept_dry_adds_up =
    tx.keeps_rule("a bin's dry bushels are the sum of its entries", adds_up(before, after, :dry))
  proved require kept_dry_adds_up

  kept_wet_adds_up =
    tx.keeps_rule("a bin's wet bushels are the sum of its entries", adds_up(before, after, :wet))
  proved require kept_wet_adds_up

  kept_needs_entry =
    tx.keeps_rule("a bin's stock changes only with an entry", stock_needs_entry(before, after))
  proved require kept_needs_entry
}

type Total = wet | dry

fn Total.choose(self, wet: Bushels, dry: Bushels) -> Bushels {
  match self {
    :wet => wet
    :dry => dry
  }
}

// Whether this total of each bin moves by just what the bin's new entries add.
fn adds_up(before: State, after: State, total: Total) -> Bool {
  after.entries.totals_match(
    before.entries,
    key: entry => entry.bin,
    amount: entry => total.choose(entry.event.change().wet, entry.event.change().dry).units,
    totals: after.bins,
    totals_before: before.bins,
    total: bin => total.choose(bin.stock.wet, bin.stock.dry).units,
  )
}

// By `adds_up`, wet bushels only move with an entry. So this covers the rest of a stock. Only a
// correction can change that and leave the wet bushels as they were.
fn stock_needs_entry(before: State, after: State) -> Bool {
  after.bins.all_changes(before.bins, (name, old_bin, new_bin) => {
    old_bin?.stock.wet != new_bin?.stock.wet
      or old_bin?.stock == new_bin?.stock
      or (after.entries.get(before.entries.size() + 1) is some(entry)
        and entry.bin == name
        and entry.event is :correction(_))
  })
}

// **A true blend.**
fn keep_blend_true(before: State, after: State, edit tx: Tx) {
  kept_at_the_blend = tx.keeps_rule(
    "a withdrawal is at its bin's blended moisture",
    all_new_loads(before, after, is_at_the_blend),
  )
  proved require kept_at_the_blend

  kept_blend_follows =
    tx.keeps_rule("a bin's blend follows its entry", all_new_loads(before, after, blend_follows))
  proved require kept_blend_follows

  kept_notes_the_blend =
    tx.keeps_rule("an entry notes the moisture it left", entries_note_the_blend(before, after))
  proved require kept_notes_the_blend
}

// Whether each new load passes a test, which is also given what its bin held before the change, and
// what's left in it after. A load whose bin doesn't exist both before and after fails.
fn all_new_loads(before: State, after: State, passes: fn(Booking, Stock, Stock) -> Bool) -> Bool {
  after.entries.all_changes(before.entries, (_, _, new_entry) => {
    entry = new_entry else return true
    :load(booking) = entry.event else return true
    old_bin = before.bins.get(entry.bin) else return false
    new_bin = after.bins.get(entry.bin) else return false
    passes(booking, old_bin.stock, new_bin.stock)
  })
}

fn is_at_the_blend(booking: Booking, held: Stock, _left: Stock) -> Bool {
  booking.kind is :delivery or held.moisture() == some(booking.movement.moisture)
}

// Whether this load alone takes a bin from the wet bushels and blend that it `held` to those that
// are `left`. So one change can't book two loads in the same bin.
fn blend_follows(booking: Booking, held: Stock, left: Stock) -> Bool {
  Movement { wet, moisture, .. } = booking.movement
  if left.wet != held.wet + booking.change().wet { return false }
  match (booking.kind, held.blend) {
    (:delivery, none) => left.blend == some(Blend.of(wet, moisture))
    (:delivery, some(blend)) => left.blend == some(blend.mixed(Weight(held.wet), wet, moisture))
    (:withdrawal, _) => left.wet == 0 or left.blend == held.blend
  }
}

fn entries_note_the_blend(before: State, after: State) -> Bool {
  after.entries.all_changes(before.entries, (_, _, new_entry) => {
    entry = new_entry else return true
    bin = after.bins.get(entry.bin) else return false
    entry.moisture_after == bin.stock.moisture()
  })
}

// **Wet minus shrink.**
fn keep_wet_minus_shrink(before: State, after: State, edit tx: Tx) {
  kept_shrunk = tx.keeps_rule(
    "a load is shrunk by the terms in force",
    all_new_loads(before, after, (booking, _, _) => is_shrunk_by(booking, before.terms)),
  )
  proved require kept_shrunk

  kept_less_shrink = tx.keeps_rule(
    "a load is booked at wet minus shrink",
    all_new_loads(before, after, is_wet_minus_shrink),
  )
  proved require kept_less_shrink
}

fn is_shrunk_by(booking: Booking, terms: Terms) -> Bool {
  Movement { wet, moisture, shrink, .. } = booking.movement
  booking.terms == terms and terms.shrink(wet, moisture) == some(shrink)
}

// Whether a load's dry bushels are right, given the stock that it `left` in its bin. A withdrawal
// may be lowered only to leave no dry bushels, and raised only to leave as many as wet ones. The
// totals then fix by how much.
fn is_wet_minus_shrink(booking: Booking, _held: Stock, left: Stock) -> Bool {
  Movement { wet, shrink, dry, .. } = booking.movement
  match booking.kind {
    :delivery => dry == wet - shrink
    :withdrawal => dry == wet - shrink
      or (dry < wet - shrink and left.dry == 0)
      or (dry > wet - shrink and left.dry == left.wet)
  }
}

// **As if right from the start.**
fn keep_right_from_start(before: State, after: State, edit tx: Tx) {
  kept_reworks =
    tx.keeps_rule("a correction reworks its load's bin", corrections_rework(before, after))
  proved require kept_reworks
}

// A correction has to be the only entry in its change, so that it misses no other.
fn corrections_rework(before: State, after: State) -> Bool {
  after.entries.all_changes(before.entries, (_, _, new_entry) => {
    entry = new_entry else return true
    :correction(correction) = entry.event else return true
    bin = after.bins.get(entry.bin) else return false
    after.entries.size() == before.entries.size() + 1
      and is_reworked_by(correction, before, entry.bin, bin.stock)
  })
}

// Whether a correction is of a load in the bin with this name, and books and leaves just what comes
// of working that bin out again from the start.
fn is_reworked_by(correction: Correction, before: State, name: Str, left: Stock) -> Bool {
  Correction { corrects, weighing, change, .. } = correction
  corrected = before.entries.get(corrects) else return false
  :load(booking) = corrected.event else return false
  if corrected.bin != name or not booking.can_become(weighing) { return false }
  held = before.bins.get(name) else return false
  right = history.rework(before.entries_of(name), held.stock, corrects, weighing) catch _ {
    return false
  }

  right == Reworked { stock: left, change }
}

// **A live screen.**
fn keep_screen_live(before: State, after: State, edit tx: Tx) {
  kept_screen_is_told =
    tx.keeps_rule("a change to a bin raises the revision", changes_raise_revision(before, after))
  proved require kept_screen_is_told

  kept_never_falls = tx.keeps_rule("the revision never falls", revision_never_falls(before, after))
  proved require kept_never_falls
}

// The live screen watches the revision.
fn changes_raise_revision(before: State, after: State) -> Bool {
  after.bins.all_changes(before.bins, (_, _, _) => after.revision() > before.revision())
}

// Otherwise two changes could cancel out before the screen looks.
fn revision_never_falls(before: State, after: State) -> Bool {
  after.revision() >= before.revision()
}
