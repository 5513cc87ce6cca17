// Data folders that earlier builds wrote.
import server/scenarios { Reply, kill, start }
import ../main { with_saved }
import ./client {
  bin_names, correction_body, expect_refusal, expect_repeat, expect_reused, holdings, keyed, ledger,
  load_as, refusal, remove_bin, send_truck, withdraw,
}
import ./corrections { expect_each_load_keeps_its_terms }

with scenarios

// The data folder as the last build without corrections wrote it, in January 2027. North got 1,000
// at 20% and 1,000 at 16%, and 1,500 went out. The standard was set to 13%, and 100 went out.
const saved_v1: [(Str, [u8])] = embed "../../test/saved_v1/"

test "loads that an earlier build saved are read as they were" {
  with_saved(saved_v1, () => {
    expect ledger("/ledgers/2027-01")[1..5] == [
      "north,delivery,2027-01-07 14:32:30,1,20.00,15.00,1.4000,1000.0,70.0,0.0,930.0,1000.0,930.0,20.00,,",
      "north,delivery,2027-01-07 14:32:30,2,16.00,15.00,1.4000,1000.0,14.0,0.0,986.0,2000.0,1916.0,18.00,,",
      "north,withdrawal,2027-01-07 14:32:30,3,18.00,15.00,1.4000,-1500.0,-63.0,0.0,-1437.0,500.0,479.0,18.00,,",
      "north,withdrawal,2027-01-07 14:32:30,4,18.00,13.00,1.4000,-100.0,-7.0,0.0,-93.0,400.0,386.0,18.00,,",
    ]

    expect withdraw("north", "400").int_at("entry") == 5
  })
}

test "a load that an earlier build saved can be corrected" {
  with_saved(saved_v1, () => {
    expect_each_load_keeps_its_terms()
    kill()
    start([])
    expect load_as("recorded", 2) == "1000.0 16.00 14.0 0.0 986.0"
    expect load_as("now", 2) == "1100.0 16.00 15.4 0.0 1084.6"
  })
}

// The data folder as the last build without removals wrote it. North and nroth were added, and
// north got 1,000 at 20%, which was voided.
const saved_v2: [(Str, [u8])] = embed "../../test/saved_v2/"

test "a bin that an earlier build saved can be removed, unless it has had loads" {
  with_saved(saved_v2, () => {
    expect remove_bin("nroth").status() == 204
    expect refusal(remove_bin("north")) == "409 has_entries"
    kill()
    start([])
    expect bin_names() == ["north"]
  })
}

// The data folder as the last build that used the library's keys wrote it. North was added, and got
// the truck under 4711.
const saved_v3: [(Str, [u8])] = embed "../../test/saved_v3/"

test "data that has an earlier build's keys opens, and keys are kept from then on" {
  with_saved(saved_v3, () => {
    expect holdings("north") == "1000.0 930.0 20.00"
    ticket = send_truck("4712")
    kill()
    start([])
    expect_repeat(send_truck("4712"), ticket)
    expect holdings("north") == "2000.0 1860.0 20.00"
  })
}

// The data folder as the first build with keys of its own wrote it. Each of the test's writes was
// done under its key, in that order. That build noted a correction's number with its key too.
const saved_v4: [(Str, [u8])] = embed "../../test/saved_v4/"

// The status and body of a reply that has to be a repeat.
fn first_answer(reply: Reply) -> Text {
  expect reply.header("x-already-done") == "1"
  "{reply.status()} {reply.body}"
}

test "a key that an earlier build used stays used, with its first answer" {
  with_saved(saved_v4, () => {
    expect first_answer(keyed("a-1").post("/bins", `{"name":"north"}`))
      .starts_with(`201 {"name":"north","wet_bushels":0.0,`)
    expect first_answer(keyed("a-2").post("/bins", `{"name":"pile"}`)).starts_with("201 ")
    expect first_answer(keyed("r-1").delete("/bins/pile")) == "204 "
    expect first_answer(send_truck("4711"))
      == `201 {"entry":1,"at":"2027-01-07T18:33:21.963Z","kind":"delivery","wet_bushels":1000.0,`
        + `"moisture":20.00,"shrink_bushels":70.0,"adjustment":0.0,"dry_bushels":930.0,`
        + `"bin":{"name":"north","wet_bushels":1000.0,"dry_bushels":930.0,"moisture":20.00,`
        + `"lowest_moisture":20.00,"highest_moisture":20.00}}`

    withdrawal = keyed("out-1").post("/bins/north/withdrawals", `{"wet_bushels":100}`)
    expect_refusal(withdrawal, "409 voided", 2)
    wetter = correction_body("1000", "22", "mistyped")
    expect first_answer(keyed("c-1").post("/loads/1/corrections", wetter))
      .starts_with(`201 {"entry":3,"at":"2027-01-07T18:33:21.988Z",`)
    expect first_answer(keyed("v-1").post("/loads/2/void", `{"reason":"wrong bin"}`))
      .starts_with(`201 {"entry":4,"at":"2027-01-07T18:33:22.001Z",`)
    terms = `{"standard_moisture":14.00,"shrink_factor":1.2500}`
    expect first_answer(keyed("t-1").put("/terms", terms)) == "200 {terms}"

    expect_reused(send_truck("c-1"))
    expect bin_names() == ["north"] and holdings("north") == "1000.0 902.0 22.00"
    expect load_as("recorded", 1) == "1000.0 20.00 70.0 0.0 930.0"
  })
}
