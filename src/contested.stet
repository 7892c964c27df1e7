// Which copies are contested, and so count toward the limit on what one buyer may win.
import bitset { BitSet }
import ./catalog { Catalog }
import ./holdings { Holdings }
import ./market { ListingId, RequestId }
import ./wants { Want, Wants, fits_alone }

// Which copies are contested.
pub type Marks = SideTable<ListingId, Bool>

// Whether the copy would count toward the contested limit, if that request had it. One that goes
// back to the request that it was held for doesn't, just as if it had stayed.
pub fn counts_toward_limit(catalog: Catalog, is_contested: Marks, want: Want) -> Bool {
  is_contested[want.listing] and not catalog.was_held_for(want.request, want.listing)
}

// A copy is contested if several buyers want it, unless there are plainly enough to go around: each
// of its rivals has as many choices as this copy has rivals, and is sure of one of them. Without
// that exception, common books would use up the limit that's meant for rare ones.
pub fn find_contested(catalog: Catalog, holdings: Holdings, wants: Wants) -> Marks {
  rivals =
    Rivals(catalog, request => within_budget(catalog, holdings, request, wants.by_request[request]))

  var choices = SideTable<RequestId, Choices>()
  for request in catalog.request_ids() {
    copies = within_budget(catalog, holdings, request, wants.by_request[request])
    affordable = copies.filter(listing => fits_alone(catalog, holdings, Want { request, listing }))
    alone = count_if_sure(catalog, rivals, affordable)
    choices.push(Choices {
      alone,
      shared: if affordable == copies { alone } else { count_if_sure(catalog, rivals, copies) },
    })
  }

  var is_contested = Marks()
  for listing: ListingId, _ in catalog.market.listings {
    requests = rivals.by_listing[listing]
    has_two_buyers = requests.any(it => catalog.buyer_of[it] != catalog.buyer_of[requests[0]])
    is_contested.push(
      has_two_buyers and requests.any(request => {
        choices[request].alone < requests.size
          and (choices[request].shared < requests.size
            or fits_alone(catalog, holdings, Want { request, listing }))
      })
    )
  }

  is_contested
}

// How many copies a request could buy by itself, and how many it's a rival for. The second is no
// comfort for losing a copy that it could have bought by itself, since its parcel may never form.
data Choices { alone: Size, shared: Size }

// A request's choices count for nothing if other requests could take them all.
fn count_if_sure(catalog: Catalog, rivals: Rivals, choices: List<ListingId>) -> Size {
  if rivals.leave_one_of(catalog, choices) { choices.size } else { 0 }
}

fn within_budget(
  catalog: Catalog,
  holdings: Holdings,
  request: RequestId,
  listings: [ListingId],
) -> List<ListingId> {
  buyer = catalog.buyer_of[request]
  allowance = holdings.allowance(catalog, buyer)
  listings.filter(listing => {
    size = holdings.sharing(catalog, request, listing) + 1
    postage = catalog.postage(buyer, catalog.slot_for(listing)).for_last_of(size)
    catalog.listing(listing).price + postage <= allowance
  })
}

// The requests that compete for each copy.
type Rivals {
  by_listing: SideTable<ListingId, List<RequestId>>,

  // Each copy's rivals again, as positions among the rivals for its whole edition. A common edition
  // has thousands of copies with nearly the same rivals, and bits make those quick to combine.
  by_edition: Map<Text, List<RequestId>>,
  positions: SideTable<ListingId, BitSet>,
}

// `copies_for` gives the copies that a request competes for.
fn Rivals.new(catalog: Catalog, copies_for: fn(RequestId) -> List<ListingId>) -> Rivals {
  var by_listing = SideTable<ListingId, List<RequestId>>.filled(catalog.market.listings, [])
  var positions = SideTable<ListingId, BitSet>.filled(catalog.market.listings, BitSet())
  var by_edition = Map<Text, List<RequestId>>()
  for request in catalog.request_ids() {
    for listing in copies_for(request) {
      by_listing[listing].push(request)
      edit requests = by_edition.get_or_insert(catalog.listing(listing).edition, [])
      if requests.last() != request { requests.push(request) }
      positions[listing].add(requests.size - 1)
    }
  }

  Rivals { by_listing, by_edition, positions }
}

// Whether one of a request's choices would be left for it, whatever the other requests took. That's
// so if, for some n, the n least wanted of them have at most n rivals between them.
fn Rivals.leave_one_of(self, catalog: Catalog, take choices: List<ListingId>) -> Bool {
  choices.sort_by_int(listing => @by_listing[listing].size)
  var crowd = Set<RequestId>(), counted_by_edition = Map<Text, BitSet>()
  for at, listing in choices {
    if max(crowd.size, @by_listing[listing].size) > choices.size { return false }

    edition = catalog.listing(listing).edition
    edit counted = counted_by_edition.get_or_insert(edition, BitSet())
    var newcomers = copy @positions[listing]
    newcomers.remove_all(counted)
    counted.add_all(newcomers)
    for position in newcomers.iter() { crowd.add(@by_edition[edition][position]) }
    if crowd.size <= at + 1 { return true }
  }

  false
}
