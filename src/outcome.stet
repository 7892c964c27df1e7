// What the library returns, in terms of the ids that it was given.
import json { Json }
import time
import ./market { Condition }
import ./money { Amount, Money }

pub data Outcome {
  shipments: List<Shipment>,  // In the order that the buyers, and then the sellers, were given.
  held: List<Shipment>,       // The parcels that aren't due yet, in the same order.
  misses: List<Miss>,         // Oldest request first.
  unsold: List<Text>,         // This leaves out the copies that were withdrawn.
}

pub Outcome is Json

pub spec fn Outcome.parcels(self) -> [Shipment] { @shipments + @held }

// One parcel. Its lines' shares add up to its postage.
pub data Shipment {
  buyer: Text,
  seller: Text,
  ships: time.Date,
  lines: List<Line>,
  postage: Amount,
  total: Amount,
}

pub data Line { request: Text, listing: Text, price: Money, postage_share: Amount, sold: time.Date }

pub data Miss { request: Text, buyer: Text, reason: Reason }

// Why a request wasn't filled. `listing` is the copy that came closest. No reason names another
// buyer or their request.
pub type Reason =
  | not_listed
  | condition_too_low(LowCondition)
  | over_top_price(OverPrice)
  | parcel_lost_book(LostBook)
  | withdrawn(OneCopy)
  | over_budget(OverBudget)
  | contested_limit(OneCopy)
  | went_to_older(OneCopy)
  | went_to_newer(OneCopy)
  | went_to_own_request(OwnRequest)

pub Reason is Json { tag = :member("kind") }

pub data OneCopy { listing: Text }
pub data LowCondition { listing: Text, condition: Condition }
pub data OverPrice { listing: Text, cost: Amount, top_price: Money }
pub data LostBook { listing: Text, lost: Text, cost: Amount, top_price: Money }
pub data OwnRequest { listing: Text, request: Text }

// `added_cost` includes postage, and any other books that are needed to share it.
pub data OverBudget { listing: Text, added_cost: Amount, left: Amount }

pub Reason is Shown {
  fn text(self) -> Text {
    match self {
      :not_listed => "none of its editions is listed"
      :condition_too_low(it) => "the best copy, {it.listing}, is only {it.condition.words}"
      :over_top_price(it) =>
        "{it.listing} would cost {it.cost} with postage, over the top price of {it.top_price}"
      :parcel_lost_book(it) =>
        "its parcel lost {it.lost}, so {it.listing} would cost {it.cost} with postage, "
          + "over the top price of {it.top_price}"
      :withdrawn(it) => "{it.listing} was withdrawn"
      :over_budget(it) =>
        "getting {it.listing} would add {it.added_cost}, with {it.left} left in the month's budget"
      :contested_limit(it) => "getting {it.listing} would pass the limit on contested copies"
      :went_to_older(it) => "{it.listing} went to an older request"
      :went_to_newer(it) => "{it.listing} had already gone to a newer request"
      :went_to_own_request(it) => "{it.listing} went to the same buyer's request {it.request}"
    }
  }
}
