// Writes that are sent under idempotency keys.
import tasks
import server/scenarios {
  Reply, anonymous, checkpoint, day, power_loss, set_disk_fault, start, wait,
}
import ../main { with_computers, with_server }
import ../model { Write }
import ./client {
  add_bin, bin_names, correct, correction_body, expect_refusal, expect_repeat, expect_reused, fill,
  fill_north, holdings, keyed, mistype_north, refusal, send_raw, send_truck, set_clock, set_terms,
  the_truck, void, withdraw,
}
import ./driver { sample_writes, send }

with scenarios

test "a ticket is booked once, whichever computer sends it and however it's written" {
  with_computers(() => {
    _ = add_bin("north")
    ticket = send_truck("4711")
    expect ticket.status() == 201 and ticket.int_at("entry") == 1
    for computer in [2, 1] {
      for body in [`{"moisture": 20.00, "wet_bushels": 1000.0}`, the_truck] {
        expect_repeat(send_truck("4711", computer, body), ticket)
      }
    }

    expect_reused(send_truck("4711", 3, `{"wet_bushels":1001,"moisture":20}`))
    expect_reused(keyed("4711", 3).post("/bins/north/withdrawals", `{"wet_bushels":100}`))
    expect_reused(keyed("4711", 3).post("/bins", `{"name":"south"}`))
    expect bin_names() == ["north"] and refusal(anonymous().get("/loads/2")) == "404 not_found"
    expect holdings("north") == "1000.0 930.0 20.00"
  })
}

test "on every route, a key is for one write, and any other value makes another" {
  write = sample_writes[each(0..sample_writes.size)]
  with_computers(() => {
    fill("north", ["16", "16"])
    _ = withdraw("north", "1")
    fill("north2", ["16"])
    if write is :remove_bin(bin) { _ = add_bin(bin.name) }
    first = send(keyed("4711"), write, false)
    expect first.status() < 300

    since = checkpoint()
    shown = [anonymous().get("/ledgers/2027-03").body, anonymous().get("/terms").body]
    for other in sample_writes + [Write.add_bin(:north), Write.remove_bin(:north)] {
      reply = send(keyed("4711", 2), other, true)
      if other == write { expect_repeat(reply, first) } else { expect_reused(reply) }
    }

    expect [anonymous().get("/ledgers/2027-03").body, anonymous().get("/terms").body] == shown
    expect not since.was_logged("terms set")
  })
}

test "a refused request uses up no key, and copies that come together are booked once" {
  with_computers(() => {
    _ = add_bin("north")
    expect refusal(keyed("9").post("/bins/north/withdrawals", `{"wet_bushels":100}`))
      == "409 not_enough_grain"
    tickets = simulate(only: [], () => tasks.map_index(4, at => send_truck("9", 1 + at % 2)))
    for ticket in tickets {
      expect ticket.status() == 201 and ticket.int_at("entry") == 1
      expect ticket.body == tickets[0].body
    }

    expect holdings("north") == "1000.0 930.0 20.00"
  })
}

test "a key can be any text of any length, but can't be empty or sent twice" {
  with_computers(() => {
    _ = add_bin("north")
    long = "7".repeat(30_000)
    for at, key in [Text("a"), Text("A"), Text("é 1/2"), "{long}1", "{long}2"] {
      ticket = send_truck(key)
      expect ticket.int_at("entry") == at + 1
      expect_repeat(send_truck(key), ticket)
    }

    for keys in ["idempotency-key:", "idempotency-key: b\r\nidempotency-key: c"] {
      reply = send_raw("POST /bins/north/deliveries", "host: localhost\r\n{keys}", the_truck)
      expect refusal(reply) == "400 odd_key"
    }

    expect refusal(send_truck("a", body: `{"wet_bushels":1000}`)) == "400 bad_request"
    expect holdings("north") == "5000.0 4650.0 20.00"
  })
}

test "a key is compared exactly and before the bin is looked up, and a query string is ignored" {
  with_server(() => {
    _ = add_bin("north")
    ticket = send_truck("7")
    expect ticket.int_at("entry") == 1 and send_truck("07").int_at("entry") == 2
    expect_repeat(keyed("7").post("/bins/north/deliveries?scale=east", the_truck), ticket)
    expect_reused(keyed("7").post("/bins/nowhere/deliveries", the_truck))

    not_utf8 = concat([
      "POST /bins/north/deliveries HTTP/1.1\r\nhost: localhost\r\nidempotency-key: ",
      [u8(0xff)],
      "\r\ncontent-type: application/json\r\ncontent-length: {the_truck.size}\r\n\r\n{the_truck}",
    ])

    reply = scenarios.write_bytes("raw", not_utf8, 2s).body
    expect reply.starts_with("HTTP/1.1 400 ") and reply.contains(`"error":"odd_key"`)
    expect holdings("north") == "2000.0 1860.0 20.00"
  })
}

test "a removal's body is ignored, so it doesn't make the request a different one" {
  with_server(() => {
    _ = add_bin("north")
    removal = keyed("r-1").call("DELETE", "/bins/north", `{"name":"south"}`)
    expect removal.status() == 204 and bin_names().is_empty()
    expect_repeat(keyed("r-1").delete("/bins/north"), removal)
  })
}

test "the longest reason is kept, and its answer is given again to a retry" {
  reason = each("a", "🌽", "\u{1}", "\"", "<").repeat(200)
  with_server(() => {
    fill("n".repeat(40), ["16"])
    office = keyed("correction-1")
    body = correction_body("100000000", "80", reason)
    receipt = office.post("/loads/1/corrections", body)
    expect receipt.text_at("reason") == reason
    expect office.post("/loads/1/corrections", body).body == receipt.body
    expect refusal(office.post("/loads/1/void", `{"reason":"why"}`)) == "409 key_reused"
  })
}

test "a key stays used however late its repeat comes, and whatever the clock says" {
  with_computers(() => {
    _ = add_bin("north")
    first = send_truck("4711")
    wait(25h, jumps: 10)
    expect_repeat(send_truck("4711"), first)
    wait(day * 400, jumps: 10)
    power_loss()
    start([])
    expect_repeat(send_truck("4711"), first)

    set_clock("2001-01-01T00:00:00Z")
    second = send_truck("4712")
    expect second.int_at("entry") == 2
    set_clock("2028-04-06T12:00:00Z")
    expect_repeat(send_truck("4712"), second)
    expect holdings("north") == "2000.0 1860.0 20.00"
  })
}

test "a late repeat of a correction or a removal doesn't undo what came after it" {
  with_computers(() => {
    fill("north", ["20"])
    wetter = correction_body("1000", "22", "mistyped")
    receipt = keyed("c-1").post("/loads/1/corrections", wetter)
    expect receipt.int_at("entry") == 2 and correct(1, "1000", "18").status() == 201
    _ = add_bin("pile")
    removal = keyed("r-1").delete("/bins/pile")
    expect removal.status() == 204 and add_bin("pile").status() == 201

    wait(day * 2, jumps: 10)
    expect_repeat(keyed("c-1", 2).post("/loads/1/corrections", wetter), receipt)
    expect_repeat(keyed("r-1", 2).delete("/bins/pile"), removal)
    expect holdings("north") == "1000.0 958.0 18.00" and bin_names() == ["north", "pile"]
  })
}

test "a correction's or a void's repeat gets its first answer, whatever has become of the load" {
  with_server(() => {
    fill("north", ["20"])
    (wetter, why) = (correction_body("1000", "22", "mistyped"), `{"reason":"wrong bin"}`)
    corrected = keyed("c-1").post("/loads/1/corrections", wetter)
    voided = keyed("v-1").post("/loads/1/void", why)
    expect corrected.status() == 201 and corrected.int_at("entry") == 2
    expect voided.status() == 201 and voided.int_at("entry") == 3
    expect_repeat(keyed("c-1").post("/loads/1/corrections", wetter), corrected)
    expect holdings("north") == "0.0 0.0 null"

    _ = correct(1, "1000", "18")
    expect_repeat(keyed("v-1").post("/loads/1/void", why), voided)
    expect holdings("north") == "1000.0 958.0 18.00"
  })
}

fn expect_voided(reply: Reply, entry: Int) {
  expect_refusal(reply, "409 voided", entry)
  expect reply.text_at("message").contains("new key") and not reply.contains("x-already-done")
  expect not reply.contains("x-key-conflict")
}

test "a voided load that's sent again under its key is refused, and is booked under a new one" {
  with_computers(() => {
    _ = add_bin("north")
    set_terms("15", "14")
    ticket = send_truck("4711")
    expect ticket.int_at("entry") == 1 and ticket.json_at("dry_bushels") == "300.0"
    set_terms("15", "1.4")
    _ = void(1)
    expect_voided(send_truck("4711"), 1)
    expect holdings("north") == "0.0 0.0 null"
    expect send_truck("4711-b").int_at("entry") == 3
    expect holdings("north") == "1000.0 930.0 20.00"
  })
}

test "a voided withdrawal's repeat is refused, until a correction brings the load back" {
  with_computers(() => {
    fill("north", ["20"])
    (path, body) = ("/bins/north/withdrawals", `{"wet_bushels":100}`)
    ticket = keyed("out-1").post(path, body)
    expect ticket.int_at("entry") == 2 and ticket.json_at("dry_bushels") == "93.0"
    _ = void(2)
    expect_voided(keyed("out-1").post(path, body), 2)
    expect holdings("north") == "1000.0 930.0 20.00"
    _ = correct(2, "200")
    expect_repeat(keyed("out-1").post(path, body), ticket)
    expect holdings("north") == "800.0 744.0 20.00"
  })
}

test "a repeat that comes together with its load's void is answered as the load then stood" {
  with_computers(() => {
    _ = add_bin("north")
    ticket = send_truck("4711")
    (early, late) = simulate(
      only: [],
      () => tasks.all(
        () => send_truck("4711", 2),
        () => {
          _ = void(1)
          send_truck("4711", 3)
        },
      ),
    )

    if early.status() == 201 { expect_repeat(early, ticket) } else { expect_voided(early, 1) }
    expect_voided(late, 1)
    expect holdings("north") == "0.0 0.0 null"
  })
}

test "whatever fails, a load that's sent again under its key is recorded once" {
  (path, body, expected) = each(
    ("/bins/north/withdrawals", `{"wet_bushels":500}`, "3500.0 3402.0 17.00"),
    ("/bins/north/deliveries", `{"wet_bushels":500,"moisture":17}`, "4500.0 4374.0 17.00"),
  )

  with_server(() => {
    fill_north()
    scale = keyed("ticket-3")
    _ = simulate(() => scale.post(path, body))
    expect scale.post(path, body).int_at("entry") == 3
    expect holdings("north") == expected
  })
}

test "whatever fails, a correction or a void that's sent again under its key is recorded once" {
  (path, body, expected) = each(
    ("/loads/2/corrections", correction_body("1000", "20", "mistyped"), "3500.0 3402.0 17.00"),
    ("/loads/2/void", Text(`{"reason":"wrong bin"}`), "2500.0 2465.0 16.00"),
  )

  with_server(() => {
    mistype_north()
    office = keyed("correction-1")
    _ = simulate(() => office.post(path, body))
    expect office.post(path, body).int_at("entry") == 4
    expect holdings("north") == expected
  })
}

test "whatever fails, a removal that's sent again under its key is done once" {
  with_server(() => {
    _ = add_bin("pile")
    office = keyed("removal-1")
    _ = simulate(() => office.delete("/bins/pile"))
    expect office.delete("/bins/pile").status() == 204 and bin_names().is_empty()

    // A late retry leaves a new bin of that name alone.
    _ = add_bin("pile")
    expect office.delete("/bins/pile").status() == 204 and bin_names() == ["pile"]
    expect refusal(office.delete("/bins/north")) == "409 key_reused"
  })
}

test "whatever fails, copies from two computers are booked once, and a ticket is never lost" {
  with_computers(() => {
    _ = add_bin("north")
    replies = simulate(() => tasks.map_index(2, at => send_truck("4711", 1 + at)))
    power_loss()
    start([])
    last = send_truck("4711", 3)
    for reply in replies {
      if reply.end is :status(201) {
        expect last.body == reply.body and last.contains("x-already-done")
      }
    }

    expect last.int_at("entry") == 1 and holdings("north") == "1000.0 930.0 20.00"
  })
}

test "while nothing can be saved, a repeat is still answered, and a new load uses up no key" {
  with_computers(() => {
    _ = add_bin("north")
    ticket = send_truck("4711")
    set_disk_fault(:full)
    expect tasks.map_index(2, at => send_truck("4712", 1 + at).status()) == [507, 507]
    expect_repeat(send_truck("4711"), ticket)
    set_disk_fault(:ok)
    wait(1m)
    expect send_truck("4712", body: `{"wet_bushels":500,"moisture":20}`).int_at("entry") == 2
    expect holdings("north") == "1500.0 1395.0 20.00"
  })
}
