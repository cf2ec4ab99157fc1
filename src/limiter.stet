// The table of counts, which has a tally for each network and answer that was asked for lately.
import addr { Addr }
import lru { Lru }
import siphash
import ./network { Prefixes }
import ./recent
import ./tally { Rule, Tally, Verdict }
import ./wire { Answer }

pub type TableSize = Int where it >= 1

pub data Policy { prefixes: Prefixes, rule: Rule, max_entries: TableSize }

pub type Limiter { policy: Policy, secret: [u8; 16], tallies: Lru<u64, Tally> }
  // The table never holds more than its configured number of entries.
  claim @tallies.entries.size <= @policy.max_entries

  // No tally has ever let more than the limit through in one window.
  claim every entry in @tallies.entries {
    tally.is_never_flooded(entry.value.sent_at, @policy.rule)
  }

  // However large the limit is, there's a bound on what a tally remembers.
  claim every entry in @tallies.entries { entry.value.is_small(@policy.rule) }

  claim every entry in @tallies.entries { entry.value.is_kept_by(@policy.rule) }
  claim recent.is_sized(@tallies, @policy.max_entries)

// `secret` has to be unpredictable, or a forger could make two tallies share a key.
pub fn Limiter.new(policy: Policy, secret: [u8; 16]) -> Limiter {
  claim result.policy == policy and result.secret == secret and result.tallies.entries.is_empty()

  Limiter { policy, secret, tallies: Lru.new(policy.max_entries, max_weight: 0) }
}

fn Limiter.key_for(self, client: Addr, answer: Answer) -> u64 {
  answer_hash = siphash.siphash(@secret, answer.bytes)
  siphash.siphash13(@secret, answer_hash, @policy.prefixes.network_of(client).bytes())
}

// Whether `verdict` is right for the tally that `before` had of this client's network and this
// answer, and this limiter has recorded it there and nowhere else.
pub spec fn Limiter.follows(
  self,
  before: Limiter,
  client: Addr,
  answer: Answer,
  now: MonotonicTime,
  verdict: Verdict,
) -> Bool {
  key = before.key_for(client, answer)
  earlier = lru.value_of(before.tallies, key) else Tally.new()
  @policy == before.policy
    and @secret == before.secret
    and recent.leaves_others_alone(@tallies, before.tallies, key)
    and lru.value_of(@tallies, key) is some(later)
    and later.follows(earlier, @policy.rule, now, verdict)
}

// A refusal counts as a use of its entry too, so a flood keeps its own tally in the table.
pub fn Limiter.judge(edit self, client: Addr, answer: Answer, now: MonotonicTime) -> Verdict {
  claim @follows(old self, client, answer, now, result)

  key = @key_for(client, answer)
  index = recent.find_or_add(edit @tallies, key, Tally.new())
  spec before = @tallies
  verdict = @tallies.value(index).judge(@policy.rule, now)
  proof lru.value_of_after_update(@tallies, before, index, key)
  prove every other: u64 {
    other == key or identical(lru.value_of(@tallies, other), lru.value_of(before, other))
  }

  verdict
}

// Moving within a network, or asking for another name with the same answer, gets no new tally.
pub proof fn one_network_has_one_key(
  limiter: Limiter,
  a: Addr,
  b: Addr,
  first: Answer,
  second: Answer,
) {
  require limiter.policy.prefixes.network_of(a) == limiter.policy.prefixes.network_of(b)
  require first.bytes == second.bytes
  claim limiter.key_for(a, first) == limiter.key_for(b, second)
}

// Two networks, or two answers, share a tally only if the secret hash collides: it gives one value
// for two different inputs.
pub proof fn only_a_collision_shares_a_key(
  limiter: Limiter,
  a: Addr,
  b: Addr,
  first: Answer,
  second: Answer,
) {
  require limiter.key_for(a, first) == limiter.key_for(b, second)
  require limiter.policy.prefixes.network_of(a) != limiter.policy.prefixes.network_of(b)
    or first.bytes != second.bytes

  claim {
    secret = limiter.secret
    x = (siphash.siphash(secret, first.bytes), limiter.policy.prefixes.network_of(a).bytes())
    y = (siphash.siphash(secret, second.bytes), limiter.policy.prefixes.network_of(b).bytes())
    (first.bytes != second.bytes and x.0 == y.0)
      or (x != y and siphash.siphash13(secret, x.0, x.1) == siphash.siphash13(secret, y.0, y.1))
  }
}
