// Counts the games that have no person connected, by the address that founded each town. That's
// what limits founding, since the other towns are limited by the number of connections.
import shared_state { Table, Visitor }
import ./address { Address }
import ./protocol { Name }

// It takes this many addresses to stop everyone else from founding a town.
const shares = 10

pub type Desertions {
  limit: Int,                                // for one address
  founders: Table<Name, Address> = Table(),  // of just the deserted games
  counts: Table<Address, Size> = Table(),
  total: Size = 0,  // of the counts, with at most `limit` from each
}

pub fn Desertions.new(limit: Int = 1000) -> Desertions { Desertions { limit } }

pub fn Desertions.visit_tables(edit self, edit visitor: Visitor) {
  @founders.visit(edit visitor)
  @counts.visit(edit visitor)
}

pub fn Desertions.is_empty(self) -> Bool { @founders.is_empty() and @counts.is_empty() }

pub fn Desertions.may_found(self, address: Address) -> Bool {
  (@counts.get(address) else 0) < @limit and @total < shares * @limit
}

// Does nothing if the town is counted already.
pub fn Desertions.add(edit self, town: Name, founder: Address) {
  if @founders.has(town) { return }
  @founders.put(town, founder)
  edit count = @counts.get_or_insert(founder, 0)
  if count < @limit { @total += 1 }
  count += 1
}

// Does nothing if the town isn't counted.
pub fn Desertions.remove(edit self, town: Name) {
  founder = @founders.get(town) else return
  @founders.remove(town)
  edit count = @counts.at_to_edit(founder)
  count -= 1
  if count < @limit { @total -= 1 }
  if count == 0 { @counts.remove(founder) }
}
