// Limits how quickly one address can try wrong words for a private town.
import rate_limit { Bucket, BucketLimit }
import shared_state { Table, Visitor }
import ./address { Address }
import ./protocol { Name }

const pace = BucketLimit { burst: 100, n: 1, per: 1s }

// An address that isn't listed has its whole allowance.
type Allowances = Table<Address, Bucket>

pub type Guesses { by_town: Table<Name, Allowances> = Table() }

pub fn Guesses.new() -> Guesses { Guesses {} }

pub fn Guesses.visit_tables(edit self, edit visitor: Visitor) {
  @by_town.visit_with_rows(edit visitor, visit_allowances)
}

fn visit_allowances(edit allowances: Allowances, edit visitor: Visitor) {
  allowances.visit(edit visitor)
}

pub fn Guesses.is_empty(self) -> Bool { @by_town.is_empty() }

pub fn Guesses.has_one_left(self, town: Name, address: Address) -> Bool {
  allowances = @by_town.get(town) else return true
  allowance = allowances.get(address) else return true
  allowance.remaining(pace, Clock.monotonic()) > 0
}

pub fn Guesses.count_wrong(edit self, town: Name, address: Address) {
  now = Clock.monotonic()
  edit allowances = @by_town.get_or_insert(town, Table())
  edit allowance = allowances.get_or_insert(address, Bucket.full(pace, now))
  if allowance.try_take(pace, now) is not :allowed { panic("the address has a guess left") }
}

pub fn Guesses.forget_town(edit self, town: Name) { @by_town.remove(town) }

// This only saves memory. It changes nobody's allowance.
pub fn Guesses.forget_old(edit self) {
  now = Clock.monotonic()
  for town in @by_town.keys() {
    edit allowances = @by_town.at_to_edit(town)
    allowances.retain((_, allowance) => not allowance.is_full(pace, now))
    if allowances.is_empty() { @by_town.remove(town) }
  }
}
