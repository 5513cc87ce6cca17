// Adding and removing bins.
import tasks
import server/scenarios { anonymous, kill, power_loss, start }
import ../main { with_server }
import ./client {
  add_bin, bin_names, correct, deliver, fill, holdings, keyed, ledger, refusal, remove_bin, void,
  withdraw,
}

with scenarios

test "a bin survives a crash, and its name can't be used again in any case" {
  with_server(() => {
    expect add_bin("North").status() == 201
    kill()
    start([])
    expect add_bin(each("North", "north")).text_at("error") == "name_taken"
  })
}

test "a bin's name has to be plain" {
  with_server(() => {
    for name in ["", "a/b", "..", "=1+1", "<b>", "é"] { expect add_bin(name).status() == 400 }
    expect add_bin("a".repeat(41)).status() == 400
    expect add_bin("a".repeat(40)).status() == 201
  })
}

test "a removed bin leaves the list and the ledgers for good, and takes no entry's number" {
  with_server(() => {
    for name in ["north", "nroth"] { _ = add_bin(name) }
    _ = deliver("north", "3000", "16")
    rows = ledger("/ledgers/2027-03")
    expect rows.size == 5

    removal = remove_bin("nroth")
    expect removal.status() == 204 and removal.body == ""
    expect bin_names() == ["north"] and holdings("north") == "3000.0 2958.0 16.00"
    expect ledger("/ledgers/2027-03") == rows[..3]
    expect ledger("/ledgers/2027-02").all(row => row.starts_with("north,"))
    expect deliver("north", "1", "16").int_at("entry") == 2

    power_loss()
    start([])
    expect bin_names() == ["north"]
  })
}

test "a bin is removed by its exact name, and is then as unknown as one that was never added" {
  with_server(() => {
    _ = add_bin("nroth")
    for name in ["NROTH", "south"] { expect remove_bin(name).status() == 404 }
    office = keyed("removal-1")
    for _ in 0..2 { expect office.delete("/bins/nroth").status() == 204 }

    expect remove_bin("nroth").status() == 404
    for path in ["/bins/nroth", "/bins/nroth/ledgers/2027-03"] {
      expect anonymous().get(path).status() == 404
    }

    expect deliver("nroth", "1", "15").status() == 404 and withdraw("nroth", "1").status() == 404
  })
}

test "a removed bin's name is free, in capitals or not, for a bin that starts out new" {
  name = each("Pile", "pile")
  with_server(() => {
    _ = add_bin("pile")
    expect remove_bin("pile").status() == 204
    expect add_bin(name).status() == 201
    ticket = deliver(name, "1000", "20")
    expect ticket.status() == 201 and ticket.int_at("entry") == 1
    expect holdings(name) == "1000.0 930.0 20.00"
  })
}

test "a removed bin makes room for one more, and no more" {
  with_server(() => {
    for number in 0..1_000 { expect add_bin("bin-{number}").status() == 201 }
    expect refusal(add_bin("extra")) == "409 too_many_bins"
    expect remove_bin("bin-7").status() == 204
    expect add_bin("extra").status() == 201
    expect refusal(add_bin("bin-7")) == "409 too_many_bins"
  })
}

fn expect_bin_stays(name: Str, why: Str, message: Str) {
  shown = anonymous().get("/bins").body
  rows = ledger("/ledgers/2027-03")
  reply = remove_bin(name)
  expect refusal(reply) == why and reply.text_at("message").contains(message)
  expect anonymous().get("/bins").body == shown and ledger("/ledgers/2027-03") == rows
}

test "a bin with any wet bushels isn't removed, even if it shows no dry ones" {
  with_server(() => {
    _ = add_bin("north")
    _ = deliver("north", "0.1", "15")
    fill("south", ["10", "20"])
    _ = withdraw("south", "1950")
    expect holdings("south") == "50.0 0.0 15.00"
    for name in ["north", "south"] { expect_bin_stays(name, "409 not_empty", "has grain") }
  })
}

test "an empty bin that has had loads isn't removed, so they stay listed and can be corrected" {
  is_voided = each(false, true)
  with_server(() => {
    fill("north", ["20"])
    _ = if is_voided { void(1) } else { withdraw("north", "1000") }
    expect holdings("north") == "0.0 0.0 null"
    expect_bin_stays("north", "409 has_entries", "has had loads")
    expect correct(1, "1100", "20").status() == 201
  })
}

test "of a bin's removal and its first delivery that come together, only one gets through" {
  with_server(() => {
    _ = add_bin("north")
    (removal, ticket) = simulate(
      only: [],
      () => tasks.all(() => remove_bin("north"), () => deliver("north", "1000", "20")),
    )

    if removal.status() == 204 {
      expect ticket.status() == 404 and bin_names().is_empty()
    } else {
      expect ticket.status() == 201 and refusal(removal) == "409 not_empty"
      expect holdings("north") == "1000.0 930.0 20.00"
    }
  })
}
