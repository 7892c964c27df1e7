// An outcome as text for people to read.
import printf
import time
import ./outcome { Outcome, Shipment }

pub fn report(outcome: Outcome, today: time.Date) -> Text {
  parcels = outcome.shipments.flat_map(shipment => shipment_lines(shipment, today))
  held = outcome.held.flat_map(shipment => shipment_lines(shipment, today))
  misses = outcome.misses.map(miss => "{miss.request} ({miss.buyer}): {miss.reason}")
  var text = section("Parcels", parcels)
  if not held.is_empty() { text.add(section("Held", held)) }
  text + section("Misses", misses) + section("Unsold", outcome.unsold)
}

fn shipment_lines(shipment: Shipment, today: time.Date) -> List<Text> {
  books = shipment.lines.size.with_noun("book", "books")
  cost = "{shipment.total} including {shipment.postage} postage"
  ships = if shipment.ships > today { ", ships {shipment.ships}" } else { "" }
  var lines: List<Text> = ["{shipment.seller} to {shipment.buyer}: {books}, {cost}{ships}"]
  for line in shipment.lines {
    sold = if line.sold < today { ", sold {line.sold}" } else { "" }
    lines.push("  {line.request} gets {line.listing} for {line.price} + {line.postage_share}{sold}")
  }

  lines
}

// Ids come from strangers, so they mustn't be able to start a line or control the terminal.
fn section(title: Str, lines: [Text]) -> Text {
  if lines.is_empty() { return "{title}: none\n" }

  var text = "{title}:\n"
  for line in lines { text.add("  {printf.replace_control_chars(line)}\n") }
  text
}
