// Whether a request may have a copy. Every search asks here, so they all keep to the order of age.
part of settlement

// Where a copy is, as far as one request is concerned.
type Access =
  | unsold
  | other_buyer  // Another buyer's newer request has it, and would have to give it up.
  | own_buyer    // The same buyer's newer request has it, and gives it up only to make room.
  | gone         // It was withdrawn, or its sale outranks the request.

fn Settlement.access(self, want: Want) -> Access {
  sale = @ledger.sale_of(want.listing)
    else return if @withdrawn.has(want.listing) { :gone } else { :unsold }
  if @outranks(sale.book, want.request) { return :gone }
  if sale.buyer == @catalog.buyer_of[want.request] { :own_buyer } else { :other_buyer }
}

// Whether a book that's been sold comes before a waiting request.
fn Settlement.outranks(self, book: Book, request: RequestId) -> Bool {
  is_older(book.request, request) or @is_promised(book)
}

// Only a withdrawal can take such a book from its buyer.
fn Settlement.is_promised(self, book: Book) -> Bool {
  book.is_held or @promised.has(Int(book.listing))
}

// Whether the request may have the copy on its turn, if it can pay for it.
//
// Parcels that rely on shared postage could break each other up in a circle forever. So a request
// can seize a given copy only once, unless it can pay all the postage itself. Then only a still
// older request can make it let go, which can't go on forever.
fn Settlement.is_available(self, want: Want) -> Bool {
  match @access(want) {
    :unsold => true
    :other_buyer => not @seized[want.request].has(want.listing) or @fits_alone(want)
    :own_buyer | :gone => false
  }
}

fn Settlement.fits_alone(self, want: Want) -> Bool { fits_alone(@catalog, @demand.holdings, want) }
