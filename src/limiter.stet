// The table of counts, which has a tally for each network and answer that was asked for lately.
import addr { Addr }
import lru { Lru }
import siphash
import ./network { Prefixes }
import ./tally { Rule, Tally, Verdict }
import ./wire { Answer }

pub type TableSize = Int where it >= 1

pub data Policy { prefixes: Prefixes, rule: Rule, max_entries: TableSize }

pub type Limiter { policy: Policy, secret: [u8; 16], tallies: Lru<u64, Tally> }
  // The table never holds more than its configured number of entries.
  claim @tallies.entries.size <= @policy.max_entries

  // No tally has ever let more than the limit through in one window.
  claim every entry in @tallies.entries {
    tally.is_never_flooded(entry.value.sent_at, @policy.rule)
  }

  // However large the limit is, there's a bound on what a tally remembers.
  claim every entry in @tallies.entries { entry.value.is_small(@policy.rule) }

  claim every entry in @tallies.entries {
    entry.value.is_kept_by(@policy.rule) and lru.never_expires(entry)
  }
  claim lru.is_well_formed(@tallies) and lru.is_within_limits(@tallies)
  claim @tallies.max_entries == @policy.max_entries and @tallies.max_weight == 0

// `secret` has to be unpredictable, or a forger could make two tallies share a key.
pub fn Limiter.new(policy: Policy, secret: [u8; 16]) -> Limiter {
  claim result.policy == policy and result.secret == secret and result.tallies.entries.is_empty()

  Limiter { policy, secret, tallies: Lru.new(policy.max_entries, max_weight: 0) }
}

fn Limiter.key_for(self, client: Addr, answer: Answer) -> u64 {
  answer_hash = siphash.siphash(@secret, answer.bytes)
  siphash.siphash13(@secret, answer_hash, @policy.prefixes.network_of(client).bytes())
}

spec fn Limiter.has_forgotten(self, before: Limiter, key: u64) -> Bool {
  lru.value_of(before.tallies, key) is not none and lru.value_of(@tallies, key) is none
}

// Whether every tally but the one for `key` is as it was in `before`. If `key` is new to a full
// table, one of them may have given way.
spec fn Limiter.leaves_others_alone(self, before: Limiter, key: u64) -> Bool {
  needs_room = lru.value_of(before.tallies, key) is none
    and before.tallies.entries.size == before.policy.max_entries
  (every other: u64 {
    other == key
      or identical(lru.value_of(@tallies, other), lru.value_of(before.tallies, other))
      or (needs_room and @has_forgotten(before, other))
  })
    and every a: u64 {
      every b: u64 {
        if @has_forgotten(before, a) and @has_forgotten(before, b) { a == b }
      }
    }
}

// Returns the index of the tally for `key`, which is new if the table had none.
fn Limiter.find_or_add(edit self, key: u64) -> Int {
  claim @policy == old @policy and @secret == old @secret
  claim 0 <= result < @tallies.entries.size and @tallies.entries[result].key == key
  claim identical(@tallies.entries[result].value, lru.value_of(old @tallies, key) else Tally.new())
  claim @leaves_others_alone(old self, key)

  if @tallies.peek_index(key) is none {
    // `put` would make room by itself, but it doesn't claim to evict only one entry.
    if @tallies.size() == @policy.max_entries { _ = @tallies.pop_oldest() }
    _ = @tallies.put(key, Tally.new(), weight: 0)
  }

  @tallies.find_index(key) else panic("the key is in the table")
}

// Whether `verdict` is right for the tally that `before` had of this client's network and this
// answer, and this limiter has recorded it there and nowhere else.
pub spec fn Limiter.follows(
  self,
  before: Limiter,
  client: Addr,
  answer: Answer,
  now: MonotonicTime,
  verdict: Verdict,
) -> Bool {
  key = before.key_for(client, answer)
  earlier = lru.value_of(before.tallies, key) else Tally.new()
  @policy == before.policy
    and @secret == before.secret
    and @leaves_others_alone(before, key)
    and lru.value_of(@tallies, key) is some(later)
    and later.follows(earlier, @policy.rule, now, verdict)
}

// A refusal counts as a use of its entry too, so a flood keeps its own tally in the table.
pub fn Limiter.judge(edit self, client: Addr, answer: Answer, now: MonotonicTime) -> Verdict {
  claim @follows(old self, client, answer, now, result)

  key = @key_for(client, answer)
  index = @find_or_add(key)
  spec before = @tallies
  verdict = @tallies.value(index).judge(@policy.rule, now)
  proof lru.value_of_after_update(@tallies, before, index, key)
  prove every other: u64 {
    other == key or identical(lru.value_of(@tallies, other), lru.value_of(before, other))
  }

  verdict
}

// Moving within a network, or asking for another name with the same answer, gets no new tally.
pub proof fn one_network_has_one_key(
  limiter: Limiter,
  a: Addr,
  b: Addr,
  first: Answer,
  second: Answer,
) {
  require limiter.policy.prefixes.network_of(a) == limiter.policy.prefixes.network_of(b)
  require first.bytes == second.bytes
  claim limiter.key_for(a, first) == limiter.key_for(b, second)
}

// Two networks, or two answers, share a tally only if the secret hash collides: it gives one value
// for two different inputs.
pub proof fn only_a_collision_shares_a_key(
  limiter: Limiter,
  a: Addr,
  b: Addr,
  first: Answer,
  second: Answer,
) {
  require limiter.key_for(a, first) == limiter.key_for(b, second)
  require limiter.policy.prefixes.network_of(a) != limiter.policy.prefixes.network_of(b)
    or first.bytes != second.bytes

  claim {
    secret = limiter.secret
    x = (siphash.siphash(secret, first.bytes), limiter.policy.prefixes.network_of(a).bytes())
    y = (siphash.siphash(secret, second.bytes), limiter.policy.prefixes.network_of(b).bytes())
    (first.bytes != second.bytes and x.0 == y.0)
      or (x != y and siphash.siphash13(secret, x.0, x.1) == siphash.siphash13(secret, y.0, y.1))
  }
}
