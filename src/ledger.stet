// Where one fungus's sugar came from and went, and what each partnership was worth.
import ./market { Price }
import ./tree { Tree }

pub data Account {
  name: Text,
  units: Size = 0,  // phosphorus sold to this tree
  earned: Size = 0,
  reaching: Size = 0,  // spent on threads that were grown to its roots
  shade: Size = 0,     // sugar that the other customers would have made but for its shade
  // Its share of the overhead when its tree died. It's none while the account is open.
  final_share: Int? = none,
}

pub fn Account.is_closed(self) -> Bool { @final_share is not none }

// The units that count in sharing out overhead, which a closed account takes no more of.
fn Account.open_units(self) -> Size {
  claim (result > 0) == (@final_share is none and @units > 0)

  if @is_closed() { 0 } else { @units }
}

pub data Ledger {
  accounts: Map<Size, Account> = Map(),  // by the tree's number
  foraged: Size = 0,
  overhead: Size = 0,  // upkeep, and threads that weren't grown to a root
  fruiting: Size = 0,
}

pub fn Ledger.account(edit self, tree: Tree) -> edit Account {
  @accounts.get_or_insert(tree.number, Account { name: tree.name() })
}

// What the tree with this number has bought, and what it has paid.
pub spec fn Ledger.units_to(self, number: Size) -> Int { @accounts.get(number)?.units else 0 }
pub spec fn Ledger.earned_from(self, number: Size) -> Int { @accounts.get(number)?.earned else 0 }

pub fn Ledger.record_sale(edit self, tree: Tree, price: Price) {
  // The sale goes to this tree's account, and to no other.
  claim every number: Size {
    @units_to(number) == (old self).units_to(number) + (if number == tree.number { 1 } else { 0 })
      and @earned_from(number)
        == (old self).earned_from(number) + (if number == tree.number { price } else { 0 })
  }

  claim @net() == (old self).net() + price

  edit account = @account(tree)
  account.units += 1
  account.earned += price
}

// All that has come in, less all that has gone out.
pub spec fn Ledger.net(self) -> Int {
  @accounts.values().sum(account => account.earned - account.reaching)
    + @foraged
    - @overhead
    - @fruiting
}

pub fn Ledger.balance(self) -> Int {
  claim result == @net()

  trade = @accounts.values().sum(account => account.earned - account.reaching)
  trade + @foraged - @overhead - @fruiting
}

// The overhead that these accounts took as they closed.
spec fn closed_shares(accounts: [Account]) -> Int {
  accounts.sum(account => account.final_share else 0)
}

// What the shares add up to. It's all of the overhead, unless no open account has units to share
// by.
spec fn Ledger.shared_overhead(self) -> Int {
  accounts = @accounts.values()
  if accounts.sum(account => account.open_units()) > 0 {
    @overhead
  } else {
    closed_shares(accounts)
  }
}

// Returns each account's share of the overhead, in the order of the accounts. What the closed ones
// didn't take is shared among the open ones, by the units sold. Rounding the running total, and not
// each share, keeps the sum exact.
fn Ledger.shares(self) -> List<Int> {
  claim result.size == @accounts.size and result.sum() == @shared_overhead()
  claim every i, account in @accounts.values() {
    if account.final_share is some(share) { result[i] == share }
  }

  accounts = @accounts.values()
  rest = @overhead - accounts.sum(account => account.final_share else 0)
  all_units = accounts.sum(account => account.open_units())
  var shares = List<Int>(), units = 0, shared = 0
  for i, account in accounts {
    invariant shares.sum() == shared + closed_shares(accounts[..i])
    invariant shared == if all_units == 0 { 0 } else { rest * units / all_units }
    invariant units == accounts[..i].sum(done => done.open_units())

    units += account.open_units()
    due = if all_units == 0 { 0 } else { rest * units / all_units }
    shares.push(account.final_share else (due - shared))
    shared = due
  }

  // Every account has been counted, so all of the rest has been shared if any could be.
  prove units == all_units
  prove shared == if all_units == 0 { 0 } else { rest }
  shares
}

// Closes the account of each tree that isn't among the living. They all take their shares from one
// sharing.
pub fn Ledger.close_dead(edit self, living: [Tree]) {
  claim @net() == (old self).net()

  // **A closed account stays as it is.**
  claim every number: Size {
    if (old @accounts).get(number) is some(account) and account.final_share is not none {
      @accounts.get(number) == account
    }
  }

  shares = @shares()
  for i, number in @accounts.keys() {
    edit account = @accounts.get(number) else panic("it's one of the keys")
    is_living = living.any(tree => tree.number == number)
    if not (is_living or account.is_closed()) { account.final_share = shares[i] }
  }
}

// `overhead` is this partnership's share of the ledger's.
pub data Line { number: Size, account: Account, overhead: Int }

pub fn Line.profit(self) -> Int { @account.earned - @account.reaching - @overhead }

// Returns a line for each partnership, the most profitable first.
pub fn Ledger.lines(self) -> List<Line> {
  claim result.size == @accounts.size
  claim every line in result { @accounts.get(line.number) == line.account }
  claim every line in result {
    if line.account.final_share is some(share) { line.overhead == share }
  }

  claim result.sum(line => line.overhead) == @shared_overhead()

  shares = @shares()
  var lines = List<Line>()
  for number, account in @accounts {
    invariant lines.sum(line => line.overhead) == shares[..lines.size].sum()

    lines.push(Line { number, account, overhead: shares[lines.size] })
  }

  lines.sorted_by(line => -line.profit())
}
