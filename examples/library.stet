// Settles the example day, withdraws one copy, and prints why each waiting request missed.
import io
import json
import /src/market { Market }
import /src/settlement { settle }

fn main() {
  var settlement = settle(json.decode_strict<Market>(io.read("examples/day.json")))
  settlement.withdraw(["L4"])
  for miss in settlement.outcome().misses { Console.print("{miss.request}: {miss.reason}") }
  Console.print("{settlement.leftovers().requests.size} requests are still waiting")
}
