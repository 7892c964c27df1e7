// These tests run the real main on a simulated machine.
import tasks
import server/scenarios { CommandResult, run_command, start_command }
import ./audit { Audit }
import ./generated { crowded_market }
import ./outcome { Outcome }
import ./samples { ann_away, ann_holding, listed, sample, wanted }

const example: Str = embed "../examples/day.json"

const held_example: Str = embed "../examples/held.json"

fn with_tool(scene: fn()) {
  scenarios.run(main, autostart: false, files: [("day.json", example)], scene)
}

test "the example's report" with scenarios {
  expected = """
    Parcels:
      attic to ann: 1 book, 44.00 including 4.00 postage
        R1 gets L1 for 40.00 + 4.00
      attic to bo: 1 book, 29.00 including 4.00 postage
        R4 gets L2 for 25.00 + 4.00
      barn to cy: 2 books, 24.00 including 4.00 postage
        R5 gets L3 for 8.00 + 2.00
        R6 gets L4 for 12.00 + 2.00
    Misses:
      R2 (ann): getting L2 would pass the limit on contested copies
      R3 (bo): L1 went to an older request
      R7 (bo): getting L5 would add 33.50, with 31.00 left in the month's budget
      R8 (ann): the best copy, L5, is only fair
    Unsold:
      L5

    """

  with_tool(() => {
    expect run_command("day.json") == CommandResult { stdout: expected }
    expect run_command("", input: example) == CommandResult { stdout: expected }
  })
}

test "the outcome as JSON" with scenarios {
  with_tool(() => {
    outcome = json.parse(run_command("day.json --print json").stdout)
    line = outcome.at("shipments").item(0).at("lines").item(0)
    expect line.at("request").text() == "R1" and line.at("listing").text() == "L1"
    expect outcome.at("shipments").item(0).at("ships").text() == "2027-01-08"
    expect line.at("sold").text() == "2027-01-08" and outcome.at("held").json() == "[]"
    reason = outcome.at("misses").item(1).at("reason")
    expect reason.at("kind").text() == "went_to_older" and reason.at("listing").text() == "L1"
  })
}

test "the example with a held parcel" with scenarios {
  with_tool(() => {
    printed = run_command("", input: held_example).stdout
    expect printed.contains("Held:\n  attic to ann: 2 books, 35.00 including 5.00 postage, ships")

    parcel = json.parse(run_command("--print json", input: held_example).stdout)
    expect parcel.at("held").item(0).at("ships").text() == "2027-01-15"
    expect parcel.at("held").item(0).at("lines").item(0).at("sold").text() == "2027-01-08"

    withdrawn = run_command("--withdraw L1", input: held_example).stdout
    expect withdrawn.contains("R3 gets L2 for 10.00 + 6.00") and not withdrawn.contains("Held")
  })
}

test "withdrawing copies" with scenarios {
  with_tool(() => {
    printed = run_command("day.json --withdraw L4 --withdraw L1").stdout
    expect printed.contains("R5 (cy): its parcel lost L4, so L3 would cost 11.50 with postage")
    expect printed.contains("R6 (cy): L4 was withdrawn")
      and printed.contains("R1 (ann): L1 was withdrawn")
    expect run_command("day.json --withdraw L9")
      == CommandResult { exit_code: 1, stderr: "wantlists: no listing has the id L9\n" }
  })
}

// The command saves nothing, so a second withdrawal is given after the first, in another run.
test "a later withdrawal doesn't take away the copy that replaced an earlier one" with scenarios {
  listings = [listed("attic/emma", 10), listed("attic/emma/2", 11), listed("attic/emma/3", 12)]
  day = json.encode(sample(listings, [wanted("ann/emma", 20), wanted("bo/emma", 20)]))
  with_tool(() => {
    morning = run_command("--withdraw attic/emma/2", input: day).stdout
    evening = run_command("--withdraw attic/emma/2 --withdraw attic/emma", input: day).stdout
    expect morning.contains("bo/emma gets attic/emma/3")
    expect evening.contains("bo/emma gets attic/emma/3")
  })
}

fn printed_outcome(day: Str, withdraw: [Text]) -> Outcome {
  json.decode_strict<Outcome>(run(Options { file: none, withdraw, print: :json }, day))
}

test "each further withdrawal keeps to what the run before it printed" {
  set_time_limit(120s)
  for seed in 0..300 {
    market = crowded_market(u64(seed))
    day = json.encode(market)
    var audit = Audit { market, outcome: printed_outcome(day, []) }
    for listing in market.listings.first_items(4) {
      before = audit.outcome
      audit.withdrawn.push(listing.id)
      audit.outcome = printed_outcome(day, audit.withdrawn)
      audit.expect_safe()
      audit.expect_kept(before)
    }
  }
}

test "the leftovers can be settled on another day" with scenarios {
  with_tool(() => {
    next_day = run_command("day.json --print leftovers").stdout.replace("2027-01-08", "2027-01-09")
    expected = """
      Parcels: none
      Misses:
        R2 (ann): none of its editions is listed
        R3 (bo): none of its editions is listed
        R7 (bo): getting L5 would add 33.50, with 31.00 left in the month's budget
        R8 (ann): the best copy, L5, is only fair
      Unsold:
        L5

      """

    expect run_command("", input: next_day) == CommandResult { stdout: expected }
  })
}

test "the README's next day fills a waiting request from a new listing" with scenarios {
  kim = `{"id": "L6", "seller": "barn", "edition": "kim-1901", "condition": "good", "price": 20.00}`
  with_tool(() => {
    next_day = run_command("day.json --print leftovers").stdout
      .replace(`"date": "2027-01-08"`, `"date": "2027-01-09"`)
      .replace(`"listings": [`, `"listings": [` + kim + ",")
    expected = """
      Parcels:
        barn to ann: 1 book, 23.50 including 3.50 postage
          R2 gets L6 for 20.00 + 3.50
      Misses:
        R3 (bo): none of its editions is listed
        R7 (bo): getting L5 would add 33.50, with 31.00 left in the month's budget
        R8 (ann): the best copy, L5, is only fair
      Unsold:
        L5

      """

    expect run_command("", input: next_day) == CommandResult { stdout: expected }
  })
}

test "an id can't add a line to the report" with scenarios {
  with_tool(() => {
    printed = run_command("", input: example.replace(`"L1"`, `"L1\nforged"`)).stdout
    expect printed.contains("R1 gets L1\u{FFFD}forged")
  })
}

// Runs the example with one mistake in it.
fn expect_refusal(right: Str, wrong: Str, message: Str) {
  expect run_command("", input: example.replace_first(right, wrong))
    == CommandResult { exit_code: 1, stderr: "wantlists: {message}\n" }
}

test "a bad market is refused, and nothing is settled" with scenarios {
  with_tool(() => {
    expect_refusal(`"L2"`, `"L1"`, "two listings have the id L1")
    expect_refusal(
      `"spent"`,
      `"spend"`,
      `"buyers[1]": line 10: spend isn't allowed here. Did you mean spent?`,
    )
    expect_refusal("40.00", "-40.00", `"listings[0].price": must be 0 to 1000000000`)
    expect_refusal(
      "40.00",
      "40.005",
      `"listings[0].price": must have at most 2 digits after the point`,
    )
    expect_refusal("40.00", "1000000000.01", `"listings[0].price": must be 0 to 1000000000`)
    expect_refusal(
      "1.00",
      "4.01",
      `"sellers[0].postage": a further book can't cost more to send than the first`,
    )
    expect_refusal(
      `"contested_limit": 1`,
      `"contested_limit": -1`,
      `"contested_limit": must be at least 0, and not too large`,
    )
  })
}

test "leftovers whose held parcel has been tampered with are refused" with scenarios {
  leftovers = json.encode(settle(ann_holding()).leftovers())
  copy_again =
    `[{"id":"attic/emma","seller":"attic","edition":"emma","condition":"good","price":20}]`
  parcel = "the held parcel from attic to ann"
  cases = [
    (`"listings":[]`, `"listings":` + copy_again, "two listings have the id attic/emma"),
    ("24.00", "23.99", "{parcel} takes the buyer's held parcels above what they spent in 2027-01"),
    ("30.00", "23.99", "{parcel} has attic/emma, which is over the top price of ann/emma"),
    (
      "2027-01-15",
      "2027-02-01",
      "{parcel} has attic/emma, which wasn't sold in the month that it ships",
    ),
    (
      "2027-01-08",
      "2027-01-07",
      "{parcel} has attic/emma, which was sold after the day being settled",
    ),
    (`"hold_days":7`, `"hold_days":31`, `"buyers[0].hold_days": must be 0 to 30`),
  ]

  with_tool(() => {
    expect run_command("", input: leftovers).stdout
      .contains("ann/emma gets attic/emma for 20.00 + 4.00\n")
    for (right, wrong, message) in cases {
      expect run_command("", input: leftovers.replace_first(right, wrong))
        == CommandResult { exit_code: 1, stderr: "wantlists: {message}\n" }
    }
  })
}

test "back_on has to be a date, at most 60 days off" with scenarios {
  input = json.encode(Market { ..ann_away(), listings: [] })
  refusals = [
    ("2027-03-10", "buyer ann has a back_on more than 60 days after the day being settled"),
    ("2027-02-30", `"buyers[0].back_on": must be a date, such as 2026-01-02`),
    ("soon", `"buyers[0].back_on": must be a date, such as 2026-01-02`),
  ]

  with_tool(() => {
    for date in ["2027-03-09", "2026-12-01"] {
      ran = run_command("--print leftovers", input: input.replace("2027-01-20", date))
      expect ran.exit_code == 0 and ran.stdout.contains("\"back_on\": \"{date}\"")
    }

    for (date, message) in refusals {
      expect run_command("", input: input.replace("2027-01-20", date))
        == CommandResult { exit_code: 1, stderr: "wantlists: {message}\n" }
    }
  })
}

test "a missing file, and help" with scenarios {
  with_tool(() => {
    expect run_command("x")
      == CommandResult { exit_code: 2, stderr: "wantlists: \"x\": no such file or folder\n" }
    expect run_command("--help").stdout.contains("usage")
  })
}

// Changes one byte of the example, or truncates it there.
test "damaged input doesn't hang or crash the program" (position: u16, new_byte: u8?) {
  var input = copy example.bytes
  index = Int(position) % input.size
  if new_byte is some(byte) { input[index] = byte } else { input.truncate(index) }
  _ = tasks.isolated(
    limits: tasks.Limits { cpu: :total(1s), memory: 1 << 28 },
    () => run(Options { file: none, withdraw: [] }, input).size catch _ { 0 },
  )
}

test "a reader that goes away ends the tool with 141" with scenarios {
  with_tool(() => {
    process = start_command("day.json")
    process.close_output()
    expect process.wait_for_exit(1m) == 141
  })
}
