// Withdrawals whose charges are adjusted, to keep a bin's dry bushels from zero to its wet ones.
import tasks
import server/scenarios { anonymous, kill, start }
import ../main { with_server }
import ./client {
  add_bin, blend_and_load_out_north, charge, deliver, fill, holdings, set_terms, withdraw,
}

with scenarios

test "a bin that blended dry grain with wet is settled as it's emptied" {
  with_server(() => {
    _ = add_bin("north")
    _ = deliver("north", "1000", "10")
    _ = deliver("north", "1000", "20")
    expect withdraw("north", "2000").json_at("adjustment") == "-70.0"
    expect holdings("north") == "0.0 0.0 null"
  })
}

test "a charge isn't adjusted until it passes the bin's dry bushels" {
  with_server(() => {
    for bin in ["a", "b"] {
      fill(bin, ["10", "20"])
      expect holdings(bin) == "2000.0 1930.0 15.00"
    }

    expect charge(withdraw("a", "1930")) == "15.00 0.0 0.0 1930.0"
    expect holdings("a") == "70.0 0.0 15.00"
    expect charge(withdraw("b", "1930.1")) == "15.00 0.0 -0.1 1930.0"
    expect holdings("b") == "69.9 0.0 15.00"
  })
}

test "a tenth past a bin's dry bushels is adjusted by a tenth, however large the bin is" {
  (half, wet, left) = each(("1000", "1930.1", "69.9"), ("50000000", "96500000.1", "3499999.9"))
  with_server(() => {
    _ = add_bin("north")
    _ = deliver("north", half, "10")
    _ = deliver("north", half, "20")
    expect withdraw("north", wet).json_at("adjustment") == "-0.1"
    expect holdings("north") == "{left} 0.0 15.00"
  })
}

test "a truck is recorded while its grain is in the bin, though the dry bushels run out" {
  with_server(() => {
    blend_and_load_out_north()
    expect charge(withdraw("north", "950")) == "15.00 0.0 -400.0 550.0"

    left = `{"name":"north","wet_bushels":2400.0,"dry_bushels":0.0,"moisture":15.00,"lowest_moisture":13.00,"highest_moisture":17.00}`
    expect anonymous().get("/bins/north").body == left
    kill()
    start([])
    expect anonymous().get("/bins/north").body == left
  })
}

test "a bin with no dry bushels gives up the rest of its grain, and no more" {
  with_server(() => {
    blend_and_load_out_north()
    _ = withdraw("north", "950")
    for _ in 0..2 {
      expect charge(withdraw("north", "950")) == "15.00 0.0 -950.0 0.0"
    }

    expect charge(withdraw("north", "500.1")) == "409 not_enough_grain"
    expect charge(withdraw("north", "500")) == "15.00 0.0 -500.0 0.0"
    expect holdings("north") == "0.0 0.0 null"
  })
}

test "a bin with no dry bushels keeps its blend, and a delivery to it is credited in full" {
  with_server(() => {
    fill("a", ["10", "20"])
    _ = withdraw("a", "1930")
    ticket = deliver("a", "930", "20")
    expect charge(ticket) == "20.00 65.1 0.0 864.9"
    expect ticket.json_at("bin")
      == `{"name":"a","wet_bushels":1000.0,"dry_bushels":864.9,"moisture":19.65,"lowest_moisture":10.00,"highest_moisture":20.00}`
    expect charge(withdraw("a", "500")) == "19.65 32.6 0.0 467.4"
    expect holdings("a") == "500.0 397.5 19.65"
  })
}

test "an adjusted truck still has its shrink at the blend, and nothing is owed for it" {
  with_server(() => {
    fill("c", ["10", "24"])
    expect holdings("c") == "2000.0 1874.0 17.00"
    expect charge(withdraw("c", "1950")) == "17.00 54.6 -21.4 1874.0"
    expect holdings("c") == "50.0 0.0 17.00"
    expect charge(deliver("c", "100", "17")) == "17.00 2.8 0.0 97.2"
    expect holdings("c") == "150.0 97.2 17.00"
  })
}

test "a charge is raised if new terms would leave more dry bushels than wet ones" {
  with_server(() => {
    fill("d", ["15"])
    set_terms("13", "1.4")
    expect charge(withdraw("d", "500")) == "15.00 14.0 14.0 500.0"
    expect holdings("d") == "500.0 500.0 15.00"
  })
}

test "trucks that come together for the last dry bushels are all recorded, and share them" {
  with_server(() => {
    fill("a", ["10", "20"])
    _ = withdraw("a", "1900")
    charges = simulate(only: [], () => tasks.map_index(3, _ => charge(withdraw("a", "25"))))
    expect charges.sorted() == ["15.00 0.0 -20.0 5.0", "15.00 0.0 -25.0 0.0", "15.00 0.0 0.0 25.0"]
    expect holdings("a") == "25.0 0.0 15.00"
  })
}

test "a bin that's never emptied goes on losing dry bushels as dry and wet grain blend" {
  set_time_limit(120s)
  with_server(() => {
    _ = add_bin("north")
    _ = deliver("north", "50000", "15")
    for round in 1..=500 {
      for moisture in ["13", "17"] { _ = deliver("north", "1000", moisture) }
      expect charge(withdraw("north", "2000")) == "15.00 0.0 0.0 2000.0"
      if round == 1 { expect holdings("north") == "50000.0 49972.0 15.00" }
    }

    expect holdings("north") == "50000.0 36000.0 15.00"
  })
}
