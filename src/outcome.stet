// What the library returns, in terms of the ids that it was given.
import json { Json }
import ./money { Amount, Money }

pub data Outcome {
  shipments: List<Shipment>,  // In the order that the buyers, and then the sellers, were given.
  misses: List<Miss>,         // Oldest request first.
  unsold: List<Text>,
}

pub Outcome is Json

// One parcel. Its lines' shares add up to its postage.
pub data Shipment { buyer: Text, seller: Text, lines: List<Line>, postage: Amount, total: Amount }

pub data Line { request: Text, listing: Text, price: Money, postage_share: Amount }

pub data Miss { request: Text, buyer: Text }
