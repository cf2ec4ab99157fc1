// The table of counts, which has a tally for each network and answer that was asked for lately.
import addr { Addr }
import lru { Lru }
import siphash
import ./network { Prefixes }
import ./tally { Rule, Tally, Verdict }
import ./wire { Answer }

pub type TableSize = Int where it >= 1

pub data Policy { prefixes: Prefixes, rule: Rule, max_entries: TableSize }

pub type Limiter { policy: Policy, secret: [u8; 16], tallies: Lru<u64, Tally> }

// `secret` has to be unpredictable, or a forger could make two tallies share a key.
pub fn Limiter.new(policy: Policy, secret: [u8; 16]) -> Limiter {
  Limiter { policy, secret, tallies: Lru.new(policy.max_entries, max_weight: 0) }
}

fn Limiter.key_for(self, client: Addr, answer: Answer) -> u64 {
  answer_hash = siphash.siphash(@secret, answer.bytes)
  siphash.siphash13(@secret, answer_hash, @policy.prefixes.network_of(client).bytes())
}

// A refusal counts as a use of its entry too, so a flood keeps its own tally in the table.
pub fn Limiter.judge(edit self, client: Addr, answer: Answer, now: MonotonicTime) -> Verdict {
  key = @key_for(client, answer)
  if @tallies.peek_index(key) is none { _ = @tallies.put(key, Tally.new(), weight: 0) }
  index = @tallies.find_index(key) else panic("the key is in the table")
  @tallies.value(index).judge(@policy.rule, now)
}
