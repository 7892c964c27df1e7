// What the turns look up about who wants what. It's worked out before any turn, and again only if
// held books are released, so it doesn't depend on who wins what.
import ./catalog { Catalog }
import ./contested { Marks, counts_toward_limit, find_contested }
import ./holdings { Holdings }
import ./market { BuyerId, ListingId, SellerId }
import ./parcel { Book }
import ./reach { Reach }
import ./shelves { Shelves }
import ./wants { Want, Wants }

// A copy that a buyer wants, and their oldest request for it. It's contested only if it would be
// for all their requests.
pub data WantedCopy { oldest: Want, is_contested: Bool }

pub type Demand {
  pub readonly holdings: Holdings,
  pub readonly is_contested: Marks,
  reach: Reach,
  pub readonly shelves: Shelves,
  pub readonly request_counts: SideTable<BuyerId, Size>,  // With those that are filled.

  // Each copy that a buyer wants, just once. By seller, and then by price.
  copies_by_buyer: SideTable<BuyerId, List<WantedCopy>>,
}

pub spec fn Demand.is_for(self, catalog: Catalog) -> Bool { @shelves.are_for(catalog) }

pub fn Demand.new(catalog: Catalog) -> Demand {
  claim result.is_for(catalog)

  holdings = Holdings(catalog)
  wants = Wants(catalog, holdings)
  is_contested = find_contested(catalog, holdings, wants)
  var request_counts = SideTable<BuyerId, Size>.filled(catalog.market.buyers, 0)
  for buyer in catalog.buyer_of.items { request_counts[buyer] += 1 }
  Demand {
    reach: Reach(catalog, holdings, wants),
    copies_by_buyer: list_copies(catalog, is_contested, wants),
    shelves: Shelves(catalog, is_contested, take wants.by_request),
    holdings,
    is_contested,
    request_counts,
  }
}

// Takes the held books that a withdrawal took out of their parcels. Their requests wait again, and
// the copies that weren't withdrawn go back on sale.
pub fn Demand.release(edit self, catalog: Catalog, books: [Book], withdrawn: Set<ListingId>) {
  claim @is_for(catalog)
  claim every listing: ListingId {
    books.any(book => book.listing == listing)
      or @is_contested.get(listing) == (old @is_contested).get(listing)
  }

  relisted = books.map(book => book.listing).filter(listing => not withdrawn.has(listing))
  for book in books { @holdings.release(catalog, book) }
  for listing in relisted { @holdings.relist(listing) }

  // The other copies stay as they were marked, since some have been counted against the limit.
  wants = Wants(catalog, @holdings)
  found = find_contested(catalog, @holdings, wants)
  for listing in relisted { @is_contested[listing] = found[listing] }

  @reach.extend(catalog, @holdings, wants)
  @copies_by_buyer = list_copies(catalog, @is_contested, wants)
  @shelves = Shelves(catalog, @is_contested, take wants.by_request)
}

pub fn Demand.is_within_reach(self, catalog: Catalog, want: Want) -> Bool {
  @reach.covers(catalog, @holdings, want)
}

// Each copy that the buyer wants from one seller, cheapest first.
pub fn Demand.copies_from(
  self,
  catalog: Catalog,
  buyer: BuyerId,
  seller: SellerId,
) -> [WantedCopy] {
  copies = @copies_by_buyer[buyer][..]
  start = copies.partition_point(it => catalog.seller_of[it.oldest.listing] < seller)
  end = copies.partition_point(it => catalog.seller_of[it.oldest.listing] <= seller)
  copies[start..end]
}

fn list_copies(
  catalog: Catalog,
  is_contested: Marks,
  wants: Wants,
) -> SideTable<BuyerId, List<WantedCopy>> {
  SideTable<BuyerId, List<WantedCopy>>.filled_by(
    wants.by_buyer.items,
    of_buyer => one_per_copy(catalog, is_contested, of_buyer),
  )
}

// Takes one buyer's wants, and orders their copies by seller and then by price.
fn one_per_copy(catalog: Catalog, is_contested: Marks, wants: [Want]) -> List<WantedCopy> {
  var copies = Map<ListingId, WantedCopy>()
  for want in wants {
    edit one = copies.get_or_insert(want.listing, WantedCopy { oldest: want, is_contested: true })
    if not counts_toward_limit(catalog, is_contested, want) { one.is_contested = false }
  }

  copies.values().sorted_by(it => {
    (catalog.seller_of[it.oldest.listing], catalog.listing(it.oldest.listing).price)
  })
}
