// Remembers the spending of the networks that have a budget, and that asked most recently.
import addr { Addr }
import lru { Lru }
import ./budgets { Budgets }
import ./recent
import ./spending { Exchange, Spending, WindowLength }

pub type LedgerSize = Int where it >= 1

// A map's hash has a random seed, so a forger can't aim at one slot. The key is the network itself,
// so no two ever share their spending.
pub type Ledger {
  pub readonly budgets: Budgets,
  pub readonly window_length: WindowLength,
  pub readonly max_networks: LedgerSize,
  networks: Lru<Addr, Spending>,
}
  // It never remembers more than its configured number of networks.
  claim @networks.entries.size <= @max_networks

  // Each of them has a budget, and is held to that one.
  claim every entry in @networks.entries {
    @budgets.for_network(entry.key) == entry.value.limit.n
      and entry.value.limit.per == @window_length
  }

  claim recent.is_sized(@networks, @max_networks)

pub fn Ledger.new(
  budgets: Budgets,
  window_length: WindowLength,
  max_networks: LedgerSize,
) -> Ledger {
  claim result.networks.entries.is_empty()

  Ledger { budgets, window_length, max_networks, networks: Lru.new(max_networks, max_weight: 0) }
}

// It's none if the network has no budget. One that isn't remembered has the whole of its budget.
spec fn Ledger.spending_of(self, network: Addr) -> Spending? {
  budget = try @budgets.for_network(network)
  lru.value_of(@networks, network) else Spending(budget, @window_length)
}

pub fn Ledger.has_room(self, network: Addr, exchange: Exchange, now: MonotonicTime) -> Bool {
  claim result == match @spending_of(network) {
    some(spent) => spent.has_room(exchange, now)
    none => true
  }

  if @networks.peek_index(network) is some(index) {
    return @networks.value(index).has_room(exchange, now)
  }

  budget = @budgets.for_network(network) else return true
  Spending(budget, @window_length).has_room(exchange, now)
}

// Whether this is `before` with the exchange recorded for `network`, if that has a budget, and for
// no other.
pub spec fn Ledger.follows(
  self,
  before: Ledger,
  network: Addr,
  exchange: Exchange,
  now: MonotonicTime,
) -> Bool {
  earlier = before.spending_of(network) else return identical(self, before)
  identical(@budgets, before.budgets)
    and @window_length == before.window_length
    and @max_networks == before.max_networks
    and recent.leaves_others_alone(@networks, before.networks, network)
    and lru.value_of(@networks, network) is some(later)
    and later.follows(earlier, exchange, now)
}

// Even an exchange that has no excess makes its network the most recent, so a flood keeps its own
// spending in the ledger.
pub fn Ledger.record(edit self, network: Addr, exchange: Exchange, now: MonotonicTime) {
  proved require @has_room(network, exchange, now)
  claim @follows(old self, network, exchange, now)

  budget = @budgets.for_network(network) else return
  index = recent.find_or_add(edit @networks, network, Spending(budget, @window_length))
  spec before = @networks
  @networks.value(index).record(exchange, now)
  proof lru.value_of_after_update(@networks, before, index, network)
  prove every other: Addr {
    other == network or identical(lru.value_of(@networks, other), lru.value_of(before, other))
  }
}
