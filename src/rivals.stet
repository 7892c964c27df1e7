// The requests that compete for each copy, and whether they leave enough to go around.
import bitset { BitSet }
import ./catalog { Catalog }
import ./market { ListingId, RequestId }

pub type Rivals {
  pub readonly by_listing: SideTable<ListingId, List<RequestId>>,

  // Each copy's rivals again, as positions among the rivals for its whole edition. A common edition
  // has thousands of copies with nearly the same rivals, and bits make those quick to combine.
  by_edition: Map<Text, List<RequestId>>,
  positions: SideTable<ListingId, BitSet>,
}

// `copies_for` gives the copies that a request competes for.
pub fn Rivals.new(catalog: Catalog, copies_for: fn(RequestId) -> List<ListingId>) -> Rivals {
  var by_listing = SideTable<ListingId, List<RequestId>>.filled(catalog.market.listings, [])
  var positions = SideTable<ListingId, BitSet>.filled(catalog.market.listings, BitSet())
  var by_edition = Map<Text, List<RequestId>>()
  for request in catalog.request_ids() {
    for listing in copies_for(request) {
      by_listing[listing].push(request)
      edit requests = by_edition.get_or_insert(catalog.listing(listing).edition, [])
      if requests.last() != request { requests.push(request) }
      positions[listing].add(requests.size - 1)
    }
  }

  Rivals { by_listing, by_edition, positions }
}

// Whether one of a request's choices would be left for it, whatever the other requests took. That's
// so if, for some n, the n least wanted of them have at most n rivals between them.
pub fn Rivals.leave_one_of(self, catalog: Catalog, take choices: List<ListingId>) -> Bool {
  choices.sort_by_int(listing => @by_listing[listing].size)
  var crowd = Set<RequestId>(), counted_by_edition = Map<Text, BitSet>()
  for at, listing in choices {
    if max(crowd.size, @by_listing[listing].size) > choices.size { return false }

    edition = catalog.listing(listing).edition
    edit counted = counted_by_edition.get_or_insert(edition, BitSet())
    var newcomers = copy @positions[listing]
    newcomers.remove_all(counted)
    counted.add_all(newcomers)
    for position in newcomers.iter() { crowd.add(@by_edition[edition][position]) }
    if crowd.size <= at + 1 { return true }
  }

  false
}
