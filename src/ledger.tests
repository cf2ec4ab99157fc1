const start = MonotonicTime.distant_past() + 1h

// Asks for a reply that's `excess` bytes larger than its query, and returns whether that had room.
fn Ledger.ask(edit self, network: u32, excess: Int = 100) -> Bool {
  full = Exchange { query_size: 9, reply_size: 9 + excess }
  has_room = @has_room(:v4(network), full, start)
  @record(:v4(network), if has_room { full } else { Exchange { ..full, reply_size: 0 } }, start)
  has_room
}

fn new_ledger(max_networks: LedgerSize) -> Ledger { Ledger(Budgets(100), 1m, max_networks) }

test "a flood that's refused keeps its spending while other networks come and go" {
  var ledger = new_ledger(2)
  expect ledger.ask(0)
  for other in 1..100 { expect ledger.ask(u32(other)) and not ledger.ask(0) }
  expect ledger.networks.size() == 2
}

test "spending is forgotten only after a whole ledger's worth of others, whatever they spend" {
  size = each(1, 2, 1000)
  excess = each(0, 100, 101)
  (other_count, is_forgotten) = each((size - 1, false), (size, true))
  var ledger = new_ledger(size)
  expect ledger.ask(0)
  for other in 1..=other_count { _ = ledger.ask(u32(other), excess) }
  expect ledger.ask(0) == is_forgotten
}

test "a network with no budget always has room, and isn't remembered" {
  var ledger = Ledger(Budgets(), 1m, 10)
  for _ in 0..3 { expect ledger.ask(0, 4000) }
  expect ledger.networks.size() == 0
}
