// An outcome as text for people to read.
import printf
import ./outcome { Outcome, Shipment }

pub fn report(outcome: Outcome) -> Text {
  parcels = outcome.shipments.flat_map(shipment => shipment_lines(shipment))
  misses = outcome.misses.map(miss => "{miss.request} ({miss.buyer}): {miss.reason}")
  section("Parcels", parcels) + section("Misses", misses) + section("Unsold", outcome.unsold)
}

fn shipment_lines(shipment: Shipment) -> List<Text> {
  books = shipment.lines.size.with_noun("book", "books")
  cost = "{shipment.total} including {shipment.postage} postage"
  var lines: List<Text> = ["{shipment.seller} to {shipment.buyer}: {books}, {cost}"]
  for line in shipment.lines {
    lines.push("  {line.request} gets {line.listing} for {line.price} + {line.postage_share}")
  }

  lines
}

// Ids come from strangers, so they mustn't be able to start a line or control the terminal.
fn section(title: Str, lines: [Text]) -> Text {
  if lines.is_empty() { return "{title}: none\n" }

  var text = "{title}:\n"
  for line in lines { text.add("  {printf.replace_control_chars(line)}\n") }
  text
}
