// Which copies a request could have afforded, if it had shared the postage as far as its buyer's
// requests allow. A miss calls any other copy too dear, wherever it went.
import graph
import ./catalog { Catalog }
import ./holdings { Holdings }
import ./market { BuyerId, ListingId, RequestId, SellerId }
import ./wants { Want, Wants, fits, fits_alone }

pub type Reach {
  // The most books that a buyer's requests could put in one parcel, if they had the seller to
  // themselves and no budget. That counts held books, and may be left out if it's under 2.
  largest_parcels: Map<(BuyerId, SellerId), Size>,
}

pub fn Reach.new(catalog: Catalog, holdings: Holdings, wants: Wants) -> Reach {
  var reach = Reach { largest_parcels: holdings.sizes }
  reach.extend(catalog, holdings, wants)
  reach
}

// Allows for these wants too. It never shrinks, so after a withdrawal, a copy that was within reach
// doesn't become too dear all along.
pub fn Reach.extend(edit self, catalog: Catalog, holdings: Holdings, wants: Wants) {
  for of_buyer in wants.by_buyer.items {
    for from_seller in of_buyer.chunks_by(want => catalog.seller_of[want.listing]) {
      size = largest_parcel(catalog, holdings, from_seller)
      if size < 2 { continue }
      edit largest = @largest_parcels.get_or_insert(parties(catalog, from_seller[0]), size)
      largest = max(largest, size)
    }
  }
}

// Whether the top price covers the copy alone, or in the largest parcel that the buyer could fill.
pub fn Reach.covers(self, catalog: Catalog, holdings: Holdings, want: Want) -> Bool {
  fits_alone(catalog, holdings, want)
    or (@largest_parcels.get(parties(catalog, want)) is some(size) and fits(catalog, want, size))
}

fn parties(catalog: Catalog, want: Want) -> (BuyerId, SellerId) {
  (catalog.buyer_of[want.request], catalog.seller_of[want.listing])
}

// Takes what one buyer wants from one seller, by request. A smaller parcel has larger shares, so
// this hopes for a book for every request, and lowers its hopes until that many books fit.
fn largest_parcel(catalog: Catalog, holdings: Holdings, wants: [Want]) -> Size {
  held = holdings.sharing(catalog, wants[0].request, wants[0].listing)
  var size = held + wants.chunks_by(want => want.request).size
  while size > max(held, 1) {
    filled = held + most_books(wants.filter(want => fits(catalog, want, size)))
    if filled >= size { break }
    size = filled
  }

  size
}

// The most of these wants that can be met at once, with no request or copy used twice.
fn most_books(wants: [Want]) -> Size {
  if wants.size <= 1 { return wants.size }

  var requests = Map<RequestId, Int>(), copies = Map<ListingId, Int>(), edges = List<(Int, Int)>()
  for want in wants {
    request_node = requests.get_or_insert(want.request, requests.size + copies.size)
    copy_node = copies.get_or_insert(want.listing, requests.size + copies.size)
    edges.push((request_node, copy_node))
  }

  network = graph.Network.undirected(requests.size + copies.size, edges)
    else panic("every node was numbered above")
  network.maximum_matching().count(partner => partner is not none) / 2
}
