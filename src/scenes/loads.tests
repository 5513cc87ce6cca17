// Deliveries and withdrawals, and the terms that they're shrunk by.
import tasks
import server/scenarios { anonymous, kill, power_loss, start }
import ../main { with_server }
import ./client { add_bin, deliver, fill_north, holdings, refusal, set_terms, withdraw }

with scenarios

test "deliveries are shrunk and blended in their own bin, and survive a power cut" {
  with_server(() => {
    _ = add_bin("north")
    _ = add_bin("south")
    expect deliver("north", "3000", "16").status() == 201
    ticket = deliver("north", "1000.0", "20.00")
    expect ticket.int_at("entry") == 2 and ticket.text_at("kind") == "delivery"
    expect ticket.json_at("shrink_bushels") == "70.0" and ticket.json_at("dry_bushels") == "930.0"
    expect ticket.json_at("bin")
      == `{"name":"north","wet_bushels":4000.0,"dry_bushels":3888.0,"moisture":17.00,"lowest_moisture":16.00,"highest_moisture":20.00}`

    power_loss()
    start([])
    expect anonymous().get("/bins").json_at("bins.0") == ticket.json_at("bin")
    expect holdings("south") == "0.0 0.0 null"
  })
}

test "a delivery that makes no sense is refused, and changes nothing" {
  with_server(() => {
    _ = add_bin("north")
    for wet in ["0", "-1", "0.05", "100000000.1", "1e30", "null"] {
      expect deliver("north", wet, "15").status() == 400
    }

    for moisture in ["-0.01", "15.005", "100.01", "null"] {
      expect deliver("north", "1", moisture).status() == 400
    }

    expect deliver("north", "1", "95").text_at("error") == "too_wet"
    expect deliver("nowhere", "1", "15").status() == 404
    expect anonymous().get("/bins/nowhere").status() == 404
    expect holdings("north") == "0.0 0.0 null"
  })
}

test "a withdrawal comes out at the blend, and can't name a moisture of its own" {
  with_server(() => {
    fill_north()
    expect anonymous().post("/bins/north/withdrawals", `{"wet_bushels":500,"moisture":20}`).status()
      == 400
    ticket = withdraw("north", "500")
    expect ticket.text_at("kind") == "withdrawal" and ticket.json_at("moisture") == "17.00"
    expect ticket.json_at("dry_bushels") == "486.0" and ticket.json_at("adjustment") == "0.0"
    expect holdings("north") == "3500.0 3402.0 17.00"
  })
}

test "a bin can be emptied, but not overdrawn" {
  with_server(() => {
    fill_north()
    expect withdraw("north", "4000.1").text_at("error") == "not_enough_grain"
    expect withdraw("north", "-1").status() == 400 and withdraw("nowhere", "1").status() == 404
    expect withdraw("north", "4000").json_at("dry_bushels") == "3888.0"
    expect holdings("north") == "0.0 0.0 null"
    expect withdraw("north", "0.1").status() == 409
  })
}

test "each refusal has its own status and code, and leaves no trace" {
  with_server(() => {
    _ = add_bin("north")
    _ = deliver("north", "50000000", "10")
    _ = deliver("north", "50000000", "20")
    expect refusal(deliver("north", "0.1", "15")) == "409 bin_full"
    expect refusal(deliver("north", "0.1", "86.43")) == "422 too_wet"
    expect withdraw("north", "1").int_at("entry") == 3

    set_terms("1.5", "14")
    expect refusal(withdraw("north", "1")) == "422 too_wet"
    expect refusal(withdraw("north", "99999999.1")) == "409 not_enough_grain"
    expect holdings("north") == "99999999.0 96499999.0 15.00"
  })
}

test "when two trucks want the same grain while a third delivers, only one gets it" {
  with_server(() => {
    fill_north()
    statuses = simulate(only: [], () => tasks.map_index(3, truck => {
      if truck == 0 {
        deliver("north", "1000", "17").status()
      } else {
        withdraw("north", "3000").status()
      }
    }))

    expect statuses[0] == 201 and statuses[1..].sorted() == [201, 409]
    expect holdings("north") == "2000.0 1944.0 17.00"
  })
}

test "new terms are kept, and apply only to later loads" {
  with_server(() => {
    expect anonymous().get("/terms").body == `{"standard_moisture":15.00,"shrink_factor":1.4000}`
    fill_north()
    set_terms("14", "1.25")
    kill()
    start([])
    expect holdings("north") == "4000.0 3888.0 17.00"
    expect deliver("north", "1000", "17").json_at("dry_bushels") == "962.5"
    expect withdraw("north", "2000").json_at("dry_bushels") == "1925.0"
  })
}

test "terms have to be whole and in range" {
  with_server(() => {
    body = each(
      `{"standard_moisture":14}`,
      `{"standard_moisture":14,"shrink_factor":-1}`,
      `{"standard_moisture":101,"shrink_factor":1}`,
    )

    expect anonymous().put("/terms", body).status() == 400
  })
}

test "a withdrawal is refused while mistyped terms would shrink it past nothing" {
  with_server(() => {
    fill_north()
    set_terms("1.5", "14")
    expect withdraw("north", each("1", "4000")).text_at("error") == "too_wet"
  })
}
