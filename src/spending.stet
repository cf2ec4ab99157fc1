// Adds up how many more bytes one network has been sent than it asked with, in a sliding window.
import rate_limit { Window, WindowLimit }
import ./window_facts { group_lifetime }

// The most excess that a network is sent in any one window, in bytes.
pub type Budget = Int where 0 <= it <= 0x7fff_ffff

// This is the widest that rate_limit allows.
pub type WindowLength = Duration where 0s < it <= 8784h

// Excesses that are within a tenth of a window are remembered as one group.
const groups_per_window = 10
pub const max_groups = groups_per_window + 1

// The bytes in a query and in its reply, which has 0 if none is sent.
pub data Exchange { query_size: Size, reply_size: Size }

fn Exchange.excess(self) -> Int { max(@reply_size - @query_size, 0) }

// `at` is in microseconds.
pub data PastExchange { at: Int, exchange: Exchange }

// The excess of the exchanges that are less than `span` old at `time`.
spec fn excess_within(history: [PastExchange], span: Int, time: Int) -> Int {
  history.sum(past => if time - past.at < span { past.exchange.excess() } else { 0 })
}

// The longest that an excess may count for.
spec fn longest_memory(window_length: Duration) -> Int {
  window_length.micros() + window_length.micros() / 10 + 1000
}

// The excess in the period of a window's length that ends at `end`.
spec fn excess_in_period(history: [PastExchange], window_length: Duration, end: Int) -> Int {
  history.sum(past => if 0 <= end - past.at < window_length.micros() {
    past.exchange.excess()
  } else {
    0
  })
}

// `window` never forgets an excess early, and never remembers one for too long.
spec fn is_kept(window: Window, limit: WindowLimit, history: [PastExchange]) -> Bool {
  window.is_well_formed(limit) and window.has_short_groups(limit) and every time: Int {
    if time >= window.last_seen_micros() {
      excess_within(history, limit.per.micros(), time) <= window.used_at(limit, time)
        and window.taken_in_recent_groups(group_lifetime(limit), time)
          <= excess_within(history, longest_memory(limit.per), time)
    }
  }
}

// `limit` has the budget and the window's length.
pub type Spending {
  pub readonly limit: WindowLimit,
  window: Window,
  pub readonly history: ProofOnly<List<PastExchange>> = proof_only([]),
}
  // No period of a window's length, wherever it ends, has more excess than the budget.
  claim every end: Int { excess_in_period(@history, @limit.per, end) <= @limit.n }

  // However large the budget is, it has at most `max_groups` groups.
  claim @limit.exact == groups_per_window and @window.has_few_groups(@limit, max_groups - 1)

  claim is_kept(@window, @limit, @history)

pub fn Spending.new(budget: Budget, window_length: WindowLength) -> Spending {
  claim result.limit.n == budget and result.limit.per == window_length and result.history == []

  // It has seen no time yet, so it goes by the clock from its first query.
  claim result.window.last_seen_micros() == rate_limit.micros_of(MonotonicTime.distant_past())

  limit = WindowLimit { n: budget, per: window_length, exact: groups_per_window }
  Spending { limit, window: Window.new() }
}

// The latest time that it has been given stands in for a time that runs backward.
spec fn Spending.time_for(self, now: MonotonicTime) -> Int {
  max(@window.last_seen_micros(), rate_limit.micros_of(now))
}

pub fn Spending.has_room(self, exchange: Exchange, now: MonotonicTime) -> Bool {
  // A reply that's no larger than its query always has room.
  claim if exchange.reply_size <= exchange.query_size { result }

  // Any other is refused only if it would take the budget over, allowing for the extra time.
  claim if not result {
    excess_within(@history, longest_memory(@limit.per), @time_for(now))
        + exchange.reply_size
        - exchange.query_size
      > @limit.n
  }

  exchange.excess() <= @window.remaining(@limit, now)
}

// Whether this is `before` with one more exchange, at `now`.
pub spec fn Spending.follows(
  self,
  before: Spending,
  exchange: Exchange,
  now: MonotonicTime,
) -> Bool {
  at = before.time_for(now)
  @limit == before.limit
    and @window.last_seen_micros() == at
    and @history == before.history + [PastExchange { at, exchange }]
}

pub fn Spending.record(edit self, exchange: Exchange, now: MonotonicTime) {
  proved require @has_room(exchange, now)
  claim @follows(old self, exchange, now)

  spec before = @window
  excess = exchange.excess()
  decision = @window.try_take_many(@limit, now, excess) catch _ { panic("it's within the budget") }
  if decision is not :allowed { panic("the budget has room") }
  proof window_facts.after_take(before, @window, @limit, now, excess, excess)

  // With this exchange in the history, every period is still within the budget.
  spec latest = PastExchange { at: @window.last_seen_micros(), exchange }
  prove every end: Int {
    excess_in_period(@history + [latest], @limit.per, end) <= @limit.n
  } by {
    room_now_is_room_in_every_period(@history, latest, @limit, end)
  }

  @history = proof_only(@history + [latest])
}

// A period that has the latest exchange has no earlier one that's more than a window before it.
proof fn room_now_is_room_in_every_period(
  history: [PastExchange],
  latest: PastExchange,
  limit: WindowLimit,
  end: Int,
) {
  require excess_in_period(history, limit.per, end) <= limit.n
  require excess_within(history, limit.per.micros(), latest.at) + latest.exchange.excess()
    <= limit.n
  claim excess_in_period(history + [latest], limit.per, end) <= limit.n
}

// In any one window, a network is never sent more bytes than its queries held plus its budget.
pub proof fn a_forger_gains_at_most_the_budget(spending: Spending, end: Int) {
  claim {
    period = spending.history.filter(past => 0 <= end - past.at < spending.limit.per.micros())
    period.sum(past => past.exchange.reply_size)
      <= period.sum(past => past.exchange.query_size) + spending.limit.n
  }

  prove excess_in_period(spending.history, spending.limit.per, end) <= spending.limit.n
}
