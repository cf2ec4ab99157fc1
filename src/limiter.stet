// Decides which answers are sent over UDP. Its table has a count for each network and answer that
// was asked for lately, and its ledger has what each network has spent of its budget.
import addr { Addr }
import lru { Lru }
import siphash
import ./budgets { Budgets }
import ./count { Rule, Count, Verdict }
import ./ledger { Ledger, LedgerSize }
import ./network { Prefixes }
import ./recent
import ./spending { Exchange }
import ./wire { Answer }

pub type TableSize = Int where it >= 1

pub data Policy {
  prefixes: Prefixes,
  rule: Rule,
  max_counts: TableSize,
  budgets: Budgets,
  max_networks: LedgerSize,
}

pub type Limiter { policy: Policy, secret: [u8; 16], counts: Lru<u64, Count>, ledger: Ledger }
  // The table never holds more than its configured number of counts. Each is an entry's value.
  claim @counts.entries.size <= @policy.max_counts

  // No count has ever let more than the limit through in one window.
  claim every entry in @counts.entries { count.is_never_flooded(entry.value.sent_at, @policy.rule) }

  // However large the limit is, there's a bound on what a count remembers.
  claim every entry in @counts.entries { entry.value.is_small(@policy.rule) }

  claim every entry in @counts.entries { entry.value.is_kept_by(@policy.rule) }
  claim recent.is_sized(@counts, @policy.max_counts)

  // The ledger has the policy's budgets and size, and the limit's window.
  claim identical(@ledger.budgets, @policy.budgets) and @ledger.max_networks == @policy.max_networks
  claim @ledger.window_length == @policy.rule.limit.per

// `secret` has to be unpredictable, or a forger could make two counts share a key.
pub fn Limiter.new(policy: Policy, secret: [u8; 16]) -> Limiter {
  claim identical(result.policy, policy)
    and result.secret == secret
    and result.counts.entries.is_empty()

  Limiter {
    policy,
    secret,
    counts: Lru.new(policy.max_counts, max_weight: 0),
    ledger: Ledger(policy.budgets, policy.rule.limit.per, policy.max_networks),
  }
}

fn Limiter.key_for(self, client: Addr, answer: Answer) -> u64 {
  answer_hash = siphash.siphash(@secret, answer.bytes)
  siphash.siphash13(@secret, answer_hash, @policy.prefixes.network_of(client).bytes())
}

// Whether `verdict` is right for the count that `before` had of this client's network and this
// answer, and this limiter has recorded it there and in no other. If the network's budget has no
// room for the answer, that's a refusal like any other.
pub spec fn Limiter.follows(
  self,
  before: Limiter,
  client: Addr,
  query_size: Size,
  answer: Answer,
  now: MonotonicTime,
  verdict: Verdict,
) -> Bool {
  key = before.key_for(client, answer)
  earlier = lru.value_of(before.counts, key) else Count.new()
  in_full = Exchange { query_size, reply_size: answer.reply_size() }
  identical(@policy, before.policy)
    and @secret == before.secret
    and recent.leaves_others_alone(@counts, before.counts, key)
    and lru.value_of(@counts, key) is some(later)
    and if before.ledger.has_room(@policy.prefixes.network_of(client), in_full, now) {
      later.follows(earlier, @policy.rule, now, verdict)
    } else {
      later.follows_refusal(earlier, @policy.rule, verdict) and later.latest() == earlier.latest()
    }
}

// Whether the ledger is that of `before`, with this exchange recorded for the client's network.
pub spec fn Limiter.has_charged(
  self,
  before: Limiter,
  client: Addr,
  exchange: Exchange,
  now: MonotonicTime,
) -> Bool {
  @ledger.follows(before.ledger, @policy.prefixes.network_of(client), exchange, now)
}

fn reply_size(answer: Answer, verdict: Verdict) -> Size {
  match verdict {
    :send => answer.reply_size()
    :slip => wire.truncated_reply_size
    :drop => 0
  }
}

// A refusal makes its count the most recent too, so a flood keeps its own count in the table.
pub fn Limiter.judge(
  edit self,
  client: Addr,
  query_size: Size,
  answer: Answer,
  now: MonotonicTime,
) -> Verdict {
  proved require query_size >= wire.truncated_reply_size
  claim @follows(old self, client, query_size, answer, now, result)
  claim @has_charged(
    old self,
    client,
    Exchange { query_size, reply_size: reply_size(answer, result) },
    now,
  )

  network = @policy.prefixes.network_of(client)
  has_room =
    @ledger.has_room(network, Exchange { query_size, reply_size: answer.reply_size() }, now)
  key = @key_for(client, answer)
  index = recent.find_or_add(edit @counts, key, Count.new())
  spec before = @counts
  edit count = @counts.value(index)
  verdict = if has_room { count.judge(@policy.rule, now) } else { count.refuse(@policy.rule) }
  proof lru.value_of_after_update(@counts, before, index, key)
  prove every other: u64 {
    other == key or identical(lru.value_of(@counts, other), lru.value_of(before, other))
  }

  @ledger.record(network, Exchange { query_size, reply_size: reply_size(answer, verdict) }, now)
  verdict
}

// Moving within a network, or asking for another name with the same answer, gets no new count.
pub proof fn one_network_has_one_key(
  limiter: Limiter,
  a: Addr,
  b: Addr,
  first: Answer,
  second: Answer,
) {
  require limiter.policy.prefixes.network_of(a) == limiter.policy.prefixes.network_of(b)
  require first.bytes == second.bytes
  claim limiter.key_for(a, first) == limiter.key_for(b, second)
}

// Two networks, or two answers, share a count only if the secret hash collides: it gives one value
// for two different inputs.
pub proof fn only_a_collision_shares_a_key(
  limiter: Limiter,
  a: Addr,
  b: Addr,
  first: Answer,
  second: Answer,
) {
  require limiter.key_for(a, first) == limiter.key_for(b, second)
  require limiter.policy.prefixes.network_of(a) != limiter.policy.prefixes.network_of(b)
    or first.bytes != second.bytes

  claim {
    secret = limiter.secret
    x = (siphash.siphash(secret, first.bytes), limiter.policy.prefixes.network_of(a).bytes())
    y = (siphash.siphash(secret, second.bytes), limiter.policy.prefixes.network_of(b).bytes())
    (first.bytes != second.bytes and x.0 == y.0)
      or (x != y and siphash.siphash13(secret, x.0, x.1) == siphash.siphash13(secret, y.0, y.1))
  }
}
