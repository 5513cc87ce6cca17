// Generated runs, in which the server is compared with the plain model in src/model.tests.
import random
import server/scenarios { anonymous, power_loss, start }
import ../main { with_computers, with_settings }
import ../model { BinId, Elevator, Write }
import ./client { add_bin, ledger, load_as, set_clock }
import ./driver { sample_loads, sample_writes, expect_same_bins, expect_same_loads, send_to_both }

with scenarios

// A write, and what happens around it.
data Step {
  time: model.Time? = none,  // The clock is first set to this.
  write: Write,
  leaves: u8? = none,  // A withdrawal takes all but this many tenths, since it's adjusted there.
  is_power_cut_after: Bool = false,
}

type Steps = List<Step> where it.size <= 24

// Fits a generated write to the ledger so far, since nearly all would otherwise be refused.
fn Step.aimed_write(self, plain: Elevator) -> Write {
  match @write {
    :withdraw(bin, wet) => :withdraw(bin, match @leaves {
      some(left) => max(plain.held(bin).wet - left, 1)
      none => 1 + wet.floor_mod(model.largest_truck)
    })
    :correct(pick, wet, moisture, _) => {
      entry = entry_for(pick, plain)
      :correct(
        entry,
        wet,
        if plain.is_withdrawal(entry) { none } else { moisture else 2_000 },
        "slip {pick}",
      )
    }
    :void(pick, _) => :void(entry_for(pick, plain), "slip {pick}")
    else => @write
  }
}

// Counts round the ledger. The entry may be a correction's, or the one that's next to be recorded.
fn entry_for(pick: Int, plain: Elevator) -> Int { 1 + pick.floor_mod(plain.entries() + 1) }

fn cut_power(plain: Elevator) {
  power_loss()
  start([])
  expect_same_bins(plain)
}

// A removed bin has no sheets, and so no rows.
fn bin_ledger(plain: Elevator, bin: BinId, month: Str) -> List<Text> {
  path = "/bins/{bin.name}/ledgers/{month}"
  if plain.bins().has(bin) { return ledger(path) }
  expect anonymous().get(path).status() == 404
  []
}

// Whichever month an entry is put in, a bin's sheets have to list each of its entries once and in
// turn, and every balance has to be what the bin really held at that point.
fn expect_true_history(plain: Elevator, bin: BinId) {
  var unlisted = plain.history(bin).reversed(), held = "0.0,0.0,"
  for (month, _) in model.months {
    for row in bin_ledger(plain, bin, month) {
      cells = row.split(',').list()
      if cells[3].to_int() is some(listed) {
        (number, held_after) = unlisted.pop() else panic("an entry is listed twice")
        expect listed == number
        held = held_after
      }

      expect cells[11..14].join(",") == held
    }
  }

  expect unlisted.is_empty()
}

// Checks every answer, the bins after each step, and at the end every load and every sheet.
fn compare_with_model(steps: [Step]) {
  with_settings(["TIME_ZONE=America/Chicago"], () => {
    var plain = Elevator()
    for bin in BinId.all { expect add_bin(bin.name).status() == 201 }
    for step in steps {
      if step.time is some(time) { plain.time = time }
      set_clock(plain.time.utc)
      _ = send_to_both(edit plain, step.aimed_write(plain))
      if step.is_power_cut_after { cut_power(plain) }
    }

    expect_same_loads(plain)
    for bin in BinId.all { expect_true_history(plain, bin) }
    for (month, last_day) in model.months {
      expect ledger("/ledgers/{month}")
        == BinId.all.flat_map(bin => plain.sheet(bin, month, last_day))
      expect bin_ledger(plain, :north, month) == plain.sheet(:north, month, last_day)
    }
  })
}

test "tickets, bins and sheets agree with a plain model" (steps: Steps) {
  compare_with_model(steps)
}

fn draw_time(edit rng: random.Rng) -> model.Time { model.Time.all[rng.below(model.Time.all.size)] }

fn draw_ordinary_step(edit rng: random.Rng) -> Step {
  bin = BinId.all[rng.below(3)]
  pick = rng.below(256)
  (wet, moisture) = (1 + rng.below(20_000), 1_000 + rng.below(1_500))
  write: Write = match rng.below(25) {
    0 => :set_terms(1_300 + rng.below(300), 10_000 + rng.below(10_000))
    1..=7 => :withdraw(bin, rng.below(15_000))
    8..=10 => :correct(pick, wet, moisture, "")
    11..=12 => :void(pick, "")
    13 => :remove_bin(bin)
    14..=15 => :add_bin(bin)
    else => :deliver(bin, wet, moisture)
  }

  time: model.Time? = if rng.below(8) == 0 { draw_time(edit rng) } else { none }
  leaves: u8? = match rng.below(7) {
    0 => 0
    1 => u8(rng.below(256))
    else => none
  }

  Step { time, write, leaves }
}

// Generated lists are short, and their numbers lean to the ends of their ranges. This has a long
// run of ordinary loads, which is what fills a bin with many moistures over several months.
test "tickets, bins and sheets agree with a plain model after a busy season" (seed: u64) {
  set_time_limit(120s)
  var rng = random.new(seed), steps = List<Step>()
  for _ in 0..100 { steps.push(draw_ordinary_step(edit rng)) }
  compare_with_model(steps)
}

// Corrections and voids go to any entry, and the other writes are few enough to recur.
fn draw_recurring_write(edit rng: random.Rng, plain: Elevator) -> Write {
  entry = 1 + rng.below(plain.entries() + 1)
  match rng.below(6) {
    0 => :correct(entry, 500, if plain.is_withdrawal(entry) { none } else { 1_800 }, "wrong")
    1 => :void(entry, "wrong")
    2 => sample_loads[rng.below(sample_loads.size)]
    else => sample_writes[rng.below(sample_writes.size)]
  }
}

test "keyed writes agree with a plain model, whoever sends them again, and whenever" (seed: u64) {
  set_time_limit(120s)
  with_computers(() => {
    var rng = random.new(seed), plain = Elevator(), sent = List<(Text, Write)>()
    for bin in BinId.all { _ = add_bin(bin.name) }
    for step in 0..100 {
      match rng.below(16) {
        0 => cut_power(plain)
        1..=3 => set_clock(draw_time(edit rng).utc)
        else => {}
      }

      fresh = (Text("{step}"), draw_recurring_write(edit rng, plain))
      earlier = copy rng.choice(sent) else copy fresh
      (key, write) = match rng.below(8) {
        0..=2 => earlier
        3 => (earlier.0, fresh.1)
        else => fresh
      }

      reply = send_to_both(edit plain, write, key, 1 + rng.below(3), rng.below(2) == 0)
      if write is :deliver(_, _, _) | :withdraw(_, _) and reply.status() == 201 {
        expect load_as("now", reply.int_at("entry")) != "null"  // No truck goes missing.
      }

      sent.push((key, write))
    }

    expect_same_loads(plain)
  })
}
