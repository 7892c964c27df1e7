// The copies that one request wants, arranged so that a turn needn't price them all.
import ./catalog { Catalog }
import ./market { ListingId, RequestId }

// One seller's contested copies, or their others. They're by price, and then in listing order. They
// all add the same postage, so if one is too dear or over the budget, so are those after it.
pub data Shelf { request: RequestId, copies: [ListingId] }

// By seller, with the contested copies last.
pub type Shelves { request: RequestId, pub readonly copies: List<ListingId>, ends: List<u32> }

pub spec fn Shelves.are_for(self, catalog: Catalog, request: RequestId) -> Bool {
  @request == request and every listing in @copies { catalog.suits(request, listing) }
}

// Takes the copies in listing order.
pub fn Shelves.new(
  catalog: Catalog,
  request: RequestId,
  take copies: List<ListingId>,
  is_contested: fn(ListingId) -> Bool,
) -> Shelves {
  copies.sort_by_int(listing => catalog.listing(listing).price.units)
  copies.sort_by_int(listing => Int(catalog.seller_of[listing]) * 2 + Int(is_contested(listing)))
  var ends = List<u32>(), end = 0
  for shelf in copies.chunks_by(listing => (catalog.seller_of[listing], is_contested(listing))) {
    end += shelf.size
    ends.push(u32(end))
  }

  Shelves { request, copies, ends }
}

pub fn Shelves.get(self, at: Size) -> Shelf {
  start = if at == 0 { 0 } else { Int(@ends[at - 1]) }
  Shelf { request: @request, copies: @copies[start..Int(@ends[at])] }
}

pub fn Shelves.list(self) -> List<Shelf> { List.filled_by(@ends.size, at => @get(at)) }
