// Correcting and voiding loads.
import tasks
import server/scenarios { anonymous, power_loss, start }
import ../main { with_server }
import ./client {
  add_bin, changes, correct, correction_body, deliver, expect_refusal, fill, holdings, keyed,
  ledger, load_as, mistype_north, next_view, set_terms, values, void, withdraw,
}

with scenarios

test "a corrected moisture mends the bin, is shown live, and is kept through a restart" {
  with_server(() => {
    mistype_north()
    live = anonymous().stream("/live")
    _ = next_view(live)
    office = keyed("correction-1")
    body = correction_body("1000", "20", "meter read 20")
    receipt = office.post("/loads/2/corrections", body)
    bin = `{"name":"north","wet_bushels":3500.0,"dry_bushels":3402.0,"moisture":17.00,"lowest_moisture":16.00,"highest_moisture":20.00}`
    expect receipt.status() == 201 and receipt.text_at("at").starts_with("2027-03-01T09:")
    expect receipt.body
      == `{"entry":4,"at":`
        + receipt.json_at("at")
        + `,"kind":"correction","corrects":2,"reason":"meter read 20","wet_bushels":0.0,`
        + `"shrink_bushels":56.0,"adjustment":0.0,"dry_bushels":-56.0,"bin":`
        + bin
        + "}"
    expect next_view(live).json_at("bins.0") == bin
    load = anonymous().get("/loads/3")
    expect load.body
      == `{"entry":3,"at":`
        + load.json_at("at")
        + `,"kind":"withdrawal","bin":"north",`
        + `"recorded":{"wet_bushels":500.0,"moisture":12.05,"shrink_bushels":0.0,"adjustment":0.0,"dry_bushels":500.0},`
        + `"now":{"wet_bushels":500.0,"moisture":17.00,"shrink_bushels":14.0,"adjustment":0.0,"dry_bushels":486.0}}`

    power_loss()
    start([])
    expect anonymous().get("/bins/north").body == bin
    expect anonymous().get("/loads/3").body == load.body
    retry = office.post("/loads/2/corrections", body)
    expect retry.status() == 201 and retry.body == receipt.body
    expect withdraw("north", "1").int_at("entry") == 5
  })
}

fn extremes(bin: Str) -> Text {
  values(anonymous().get("/bins/{bin}"), ["lowest_moisture", "highest_moisture"])
}

test "a voided load is forgotten by its bin, until a correction brings it back" {
  with_server(() => {
    fill("north", ["16", "24"])
    receipt = void(2, `=SUM(A1), "wrong bin"`)
    expect receipt.int_at("entry") == 3 and receipt.text_at("kind") == "void"
    expect changes(receipt) == "-1000.0 -126.0 0.0 -874.0"
    expect holdings("north") == "1000.0 986.0 16.00" and extremes("north") == "16.00 16.00"
    expect ledger("/ledgers/2027-03")[3]
      .ends_with(`,3,,,,-1000.0,-126.0,0.0,-874.0,1000.0,986.0,16.00,2,'=SUM(A1), "wrong bin"`)

    expect load_as("now", 2) == "null" and load_as("recorded", 2) == "1000.0 24.00 126.0 0.0 874.0"
    expect changes(void(2)) == "409 no_change"
    expect changes(correct(2, "1000", "24")) == "1000.0 126.0 0.0 874.0"
    expect holdings("north") == "2000.0 1860.0 20.00"
    expect changes(correct(2, "1000", "24")) == "409 no_change"
    for entry in [3, 99, 0, -1] {
      expect anonymous().get("/loads/{entry}").status() == 404
      expect correct(entry, "1000", "24").status() == 404 and void(entry).status() == 404
    }
  })
}

// North has had 1,000 at 20% and 1,000 at 16%, and 1,500 out. Then 100 went out at a standard of
// 13%.
pub fn expect_each_load_keeps_its_terms() {
  expect changes(correct(2, "1100", "16")) == "100.0 3.6 0.0 96.4"
  expect holdings("north") == "500.0 482.4 17.90"
  expect load_as("now", 2) == "1100.0 16.00 15.4 0.0 1084.6"
  expect load_as("now", 3) == "1500.0 17.90 60.9 0.0 1439.1"
  expect load_as("now", 4) == "100.0 17.90 6.9 0.0 93.1"
}

test "later withdrawals are charged afresh, each under the terms that it was recorded under" {
  with_server(() => {
    fill("north", ["20", "16"])
    _ = withdraw("north", "1500")
    set_terms("13", "1.4")
    _ = withdraw("north", "100")
    expect_each_load_keeps_its_terms()
  })
}

test "an adjustment goes when the load that called for it is corrected" {
  with_server(() => {
    fill("north", ["10", "20"])
    expect withdraw("north", "2000").json_at("adjustment") == "-70.0"
    expect changes(correct(1, "1000", "16")) == "0.0 -70.0 -70.0 0.0"
    expect holdings("north") == "0.0 0.0 null"
    expect load_as("now", 3) == "2000.0 18.00 84.0 0.0 1916.0"
  })
}

test "a bin that no longer ran empty goes on counting its earlier grain" {
  with_server(() => {
    fill("north", ["20"])
    _ = withdraw("north", "1000")
    _ = deliver("north", "1000", "14")
    expect changes(correct(2, "500")) == "500.0 35.0 0.0 465.0"
    expect holdings("north") == "1500.0 1465.0 16.00" and extremes("north") == "14.00 20.00"
    expect changes(void(2)) == "500.0 35.0 0.0 465.0"
    expect holdings("north") == "2000.0 1930.0 17.00"
  })
}

test "a correction can leave the bushels as they were, and still move the blend" {
  with_server(() => {
    fill("north", ["10"])
    expect changes(correct(1, "1000", "10")) == "409 no_change"
    expect changes(correct(1, "1000", "12")) == "0.0 0.0 0.0 0.0"
    expect holdings("north") == "1000.0 1000.0 12.00"
  })
}

test "a correction is refused if a load would have been, whatever came in later" {
  with_server(() => {
    fill("north", ["16"])
    _ = withdraw("north", "900")
    _ = deliver("north", "5000", "16")
    for reply in [correct(1, "899.9", "16"), void(1), correct(2, "1000.1")] {
      expect_refusal(reply, "409 not_enough_grain", 2)
    }

    expect_refusal(correct(1, each("1000", "1"), "90"), "422 too_wet", 1)
    expect_refusal(correct(1, "100000000", "16"), "409 bin_full", 3)
    for reply in [correct(1, "1000"), correct(2, "900", "16"), void(3, " ")] {
      expect reply.status() == 400
    }

    receipt = correct(1, "900", "18")
    expect receipt.int_at("entry") == 4 and changes(receipt) == "-100.0 -1.4 0.0 -98.6"
    expect holdings("north") == "5000.0 4930.0 16.00" and extremes("north") == "16.00 16.00"
  })
}

test "a correction is refused if it makes a later withdrawal too wet for its own terms" {
  with_server(() => {
    fill("north", ["16"])
    set_terms("15", "50")
    _ = withdraw("north", "100")
    set_terms("15", "1.4")
    expect_refusal(correct(1, "1000", "17.01"), "422 too_wet", 2)
  })
}

test "a correction that makes no sense is refused, and changes nothing" {
  with_server(() => {
    mistype_north()
    for wet in ["0", "-1", "0.05", "100000000.1", "1e30", "null"] {
      expect correct(1, wet, "15").status() == 400 and correct(3, wet).status() == 400
    }

    for moisture in ["-0.01", "15.005", "100.01", "null"] {
      expect correct(each(1, 3), "600", moisture).status() == 400
    }

    for reason in ["", "   ", "\t\n", "\u{a0}", "é".repeat(201)] {
      expect correct(3, "600", reason: reason).status() == 400 and void(3, reason).status() == 400
    }

    expect anonymous().post("/loads/3/corrections", `{"wet_bushels":600}`).status() == 400
    for body in ["\{}", `{"reason":"why","wet_bushels":600}`] {
      expect anonymous().post("/loads/3/void", body).status() == 400
    }

    expect anonymous().get("/loads/first").status() == 404
    expect withdraw("north", "3500").int_at("entry") == 4
  })
}

test "a body that no load could take is refused before the load is looked up" {
  with_server(() => {
    _ = add_bin("north")
    expect correct(99, "0", "20").status() == 400 and correct(99, "1", "20").status() == 404
  })
}

test "of a void and a truck that come together for the same grain, only one gets it" {
  with_server(() => {
    fill("north", ["16", "20"])
    statuses = simulate(only: [], () => tasks.map_index(3, caller => match caller {
      0 => correct(1, "1000", "18").status()
      1 => void(2).status()
      else => withdraw("north", "1500").status()
    }))

    expect statuses[0] == 201 and statuses[1..].sorted() == [201, 409]
    expect holdings("north")
      == if statuses[1] == 201 { "1000.0 958.0 18.00" } else { "500.0 472.0 19.00" }
  })
}
