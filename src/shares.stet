// Keeps each network to its share of the stream slots.
//
// Every stream calls this one table, and a panic in it would end the server.
must only panic explicitly

import addr { Addr }
import net { ConnId }

pub type Share = Int where it >= 1

// As long as the listener allows when every slot is taken.
const max_silence = 5s

pub type Activity =
  | answering  // A client that stops reading is left to the listener's timeout for writes.
  | waiting(since: MonotonicTime)
  | closing  // Its session is over, but it has a slot until the listener has closed its socket.

data Holder { network: Addr, activity: Activity }

// `closing` has the sockets that may have been closed, in the order that they're looked at.
pub type Shares {
  share: Share,
  holders: Map<ConnId, Holder> = Map(),
  totals: Map<Addr, Int> = Map(),
  closing: Deque<ConnId> = Deque(),
}
  // No network ever holds more than its share.
  claim every network: Addr { held_by(@holders, network) <= @share }
  claim every method { @share == old @share }

  // `totals` saves a search of `holders` for each newcomer.
  claim every network: Addr { (@totals.get(network) else 0) == held_by(@holders, network) }

spec fn held_by(holders: Map<ConnId, Holder>, network: Addr) -> Int {
  holders.values().count(holder => holder.network == network)
}

pub fn Shares.new(slot_count: Int) -> Shares {
  claim result.share == if slot_count < 2 { 1 } else { slot_count / 2 }
  claim result.holders.is_empty()

  Shares { share: max(slot_count / 2, 1) }
}

fn Activity.silence(self, now: MonotonicTime) -> Duration {
  match self {
    :answering => 0s
    :waiting(since) => now - since
    :closing => forever
  }
}

// Whether it has ended, or has been waiting for a query for at least 5 s.
spec fn Holder.may_be_replaced(self, network: Addr, now: MonotonicTime) -> Bool {
  @network == network
    and (@activity is :closing or (@activity is :waiting(since) and now - since >= 5s))
}

// Returns the network's connection that's been silent longest, if that's long enough.
fn Shares.first_to_give_way(self, network: Addr, now: MonotonicTime) -> ConnId? {
  claim match result {
    some(socket) => @holders.get(socket) is some(holder) and holder.may_be_replaced(network, now)
    none => every _, holder in @holders { not holder.may_be_replaced(network, now) }
  }

  var first: ConnId? = none, longest = max_silence
  for socket, holder in @holders {
    invariant if first is none {
      longest == max_silence
        and every key, seen in @holders { _rest.has(key) or not seen.may_be_replaced(network, now) }
    }

    if holder.network == network and holder.activity.silence(now) >= longest {
      first = socket
      longest = holder.activity.silence(now)
    }
  }

  first
}

fn Shares.forget(edit self, socket: ConnId) {
  holder = @holders.swap_remove(socket) else return
  @totals[holder.network] -= 1
  if @totals[holder.network] == 0 { @totals.swap_remove(holder.network) }
}

// The caller has to close a socket that's replaced, or one that's refused.
pub type Admission = admitted | replaces(ConnId) | refused

pub fn Shares.admit(edit self, socket: ConnId, network: Addr, now: MonotonicTime) -> Admission {
  // A newcomer gets in if its own network has room, whatever the others hold. Otherwise it takes
  // the place of a neighbor that has ended or fallen silent, and is refused only if there's none.
  claim if not (old @holders).has(socket) {
    is_full = held_by(old @holders, network) == @share
    match result {
      :admitted => not is_full
      :replaces(other) => is_full
        and (old @holders).get(other) is some(holder)
        and holder.may_be_replaced(network, now)
        and not @holders.has(other)
      :refused => is_full
        and every _, holder in old @holders { not holder.may_be_replaced(network, now) }
    }
  }

  // The newcomer is counted unless it's refused, and nobody else is touched.
  claim @holders.get(socket)
    == if result is :refused { none } else { Holder { network, activity: :waiting(now) } }
  claim every other: ConnId {
    other == socket
      or result == :replaces(other)
      or @holders.get(other) == (old @holders).get(other)
  }

  @forget(socket)  // In case its id has been used before.
  var admission = Admission.admitted
  if (@totals.get(network) else 0) >= @share {
    replaced = @first_to_give_way(network, now) else return :refused
    @forget(replaced)
    admission = :replaces(replaced)
  }

  @holders[socket] = Holder { network, activity: :waiting(now) }
  @totals.increment(network)
  admission
}

// Does nothing for a connection that has been replaced.
pub fn Shares.note(edit self, socket: ConnId, activity: Activity) {
  // It changes what a connection is doing, and never whether it's counted.
  claim every each: ConnId {
    @holders.get(each)?.network == (old @holders).get(each)?.network
  }

  edit holder = @holders.get(socket) else return
  holder.activity = activity
  if activity is :closing { @closing.push_back(socket) }
}

// Called for each newcomer. It looks at two sockets, so they leave faster than they arrive.
pub fn Shares.forget_closed(edit self) {
  // A connection is counted for as long as it's open.
  claim before Shares.forget(_, socket) {
    last Net.is_open(asked) returned false and asked == socket
  }

  for _ in 0..2 {
    socket = @closing.pop_front() else return
    if Net.is_open(socket) { @closing.push_back(socket) } else { @forget(socket) }
  }
}
