// What a buyer could still buy if some of their books were given up. The books that stay may rely
// on shared postage, and then enough of the others have to stay too, as their companions.
import ./account { Account }
import ./market { RequestId }
import ./money { Amount }
import ./parcel { Book, Slot, count_contested }
import ./postage { Postage }

pub type Leeway {
  // What the budget and the contested limit would leave, if no companions were needed.
  left: Amount,
  contested_left: Int,

  sizes: Map<Slot, Size> = Map(),  // How many books stay in each parcel.
  needs: List<Need> = [],
}

// A parcel whose books that stay would be over their top prices by themselves.
data Need {
  slot: Slot,
  postage: Postage,
  least_size: Size,
  companions: List<Book>,   // Those that it has to choose from, cheapest first.
  floor: Floor = Floor {},  // If no new book joins it.
}

// No choice of a parcel's companions costs less than this, and none has fewer contested copies.
data Floor { cost: Amount = 0, contested: Size = 0 }

// For each number of contested copies, the least that some companions with that many would cost.
type Costs = Map<Size, Amount>

pub fn Leeway.new(account: Account, stays: fn(Book) -> Bool) -> Leeway {
  var leeway = Leeway { left: account.left(), contested_left: account.contested_left() }

  for slot, parcel in account.parcels {
    (postage, others) = (parcel.postage, parcel.books.filter(book => not stays(book)))
    size = parcel.books.size - others.size
    leeway.sizes[slot] = size
    if others.is_empty() { continue }

    leeway.left += others.sum(book => Amount(book.price))
      + postage.total(parcel.books.size)
      - postage.total(size)
    leeway.contested_left += count_contested(others)
    too_dear = parcel.books.filter(book => stays(book) and not book.fits(postage, size))
    least_size = too_dear.map(book => smallest_parcel(book, postage)).max() else continue
    companions = others.sorted_by(book => book.price)
    need = Need { slot, postage, least_size, companions }
    leeway.needs.push(Need { ..need, floor: need.floor_at(size) })
  }

  leeway
}

fn smallest_parcel(book: Book, postage: Postage) -> Size {
  book.smallest_parcel(postage) else panic("it fits the parcel that it's in")
}

// What the book would add to the bill, once the others have been given up.
pub fn Leeway.added_cost(self, slot: Slot, postage: Postage, book: Book) -> Amount {
  book.price + postage.for_last_of((@sizes.get(slot) else 0) + 1)
}

// Whether some choice of companions leaves enough for a book that needs none itself.
pub fn Leeway.allows(self, slot: Slot, postage: Postage, book: Book) -> Bool {
  // A dealer may ask this of a hundred copies, with a hundred parcels. The floors rule out most.
  var cost = @added_cost(slot, postage, book), contested = count_contested([book])
  for need in @needs {
    floor = if need.slot == slot { need.floor_at(@sizes[slot] + 1) } else { need.floor }
    cost += floor.cost
    contested += floor.contested
  }

  cost <= @left and contested <= @contested_left and @allows_with(slot, postage, book, _ => true)
}

// The requests that keep their books as companions, for a book that `allows` accepts. Of the
// choices that leave enough for it, this is the one in which the newest give way.
pub fn Leeway.companions(self, slot: Slot, postage: Postage, book: Book) -> Set<RequestId> {
  var undecided = @needs.flat_map(need => need.companions).map(other => other.request).sorted()
  var kept = Set<RequestId>()
  while not @allows_with(slot, postage, book, request => kept.has(request)) {
    // The first request that makes those up to it enough is one that they can't do without.
    at = undecided.partition_point(newest => {
      not @allows_with(slot, postage, book, request => request <= newest or kept.has(request))
    })

    kept.add(undecided[at])
    undecided.truncate(at)
  }

  kept
}

// The budget and the limit are shared by all the parcels, so their companions are chosen together.
fn Leeway.allows_with(
  self,
  slot: Slot,
  postage: Postage,
  book: Book,
  may_stay: fn(RequestId) -> Bool,
) -> Bool {
  (cost, contested) = (@added_cost(slot, postage, book), count_contested([book]))
  if cost > @left or contested > @contested_left { return false }
  if @needs.is_empty() { return true }

  var totals: Costs = Map.of_pairs([(contested, cost)])
  for need in @needs {
    // The new book shares the postage of the parcel that it joins, and may take a companion's copy.
    size = @sizes[need.slot] + if need.slot == slot { 1 } else { 0 }
    others = need.companions.filter(it => it.listing != book.listing and may_stay(it.request))
    totals = combined(totals, need.costs(size, others))
    totals.retain((count, total) => count <= @contested_left and total <= @left)
    if totals.is_empty() { return false }
  }

  true
}

// The ways to meet the need of a parcel of `size` books, from these companions. One that relies on
// shared postage itself may only be of use in a larger parcel.
fn Need.costs(self, size: Size, companions: [Book]) -> Costs {
  least = max(size, @least_size)
  var costs = Costs(), sizes = Set.of([least])
  for book in companions { sizes.add(max(least, smallest_parcel(book, @postage))) }
  for total in sizes {
    fitting = companions.filter(book => book.fits(@postage, total))
    contested = @running_costs(fitting.filter(book => book.is_contested))
    others = @running_costs(fitting.filter(book => not book.is_contested))
    for count, cost in contested {
      if others.get(total - size - count) is some(rest) {
        keep_cheaper(edit costs, count, cost + rest)
      }
    }
  }

  costs
}

fn Need.floor_at(self, size: Size) -> Floor {
  costs = @costs(size, @companions)
  (some(cost), some(contested)) =
    (costs.values().min(), costs.keys().min()) else panic("the companions that it has are enough")
  Floor { cost, contested }
}

// What none of the books would add to the parcel, and then the first, the first two, and so on.
fn Need.running_costs(self, books: [Book]) -> List<Amount> {
  var costs: List<Amount> = [0]
  for at, book in books { costs.push(costs[at] + book.price + @postage.each_further) }
  costs
}

fn combined(a: Costs, b: Costs) -> Costs {
  var costs = Costs()
  for count, cost in a {
    for more, extra in b { keep_cheaper(edit costs, count + more, cost + extra) }
  }

  costs
}

fn keep_cheaper(edit costs: Costs, contested: Size, cost: Amount) {
  edit least = costs.get_or_insert(contested, cost)
  least = min(least, cost)
}
