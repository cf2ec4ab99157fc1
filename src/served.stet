// Holds the one zone that UDP and TCP both answer from.
import ./zone { Zone }

pub shared port Served = Holder { zone, replace }

pub type Holder { current: Frozen<Zone> }

pub fn Holder.new(take zone: Zone) -> Holder {
  claim identical(result.current.value, old zone)

  Holder { current: Frozen.of(zone) }
}

// Don't keep the result across a wait, or a slow client could keep a replaced zone in memory.
fn Holder.zone(self) -> Frozen<Zone> {
  claim identical(result, @current)

  @current
}

fn Holder.replace(edit self, take zone: Frozen<Zone>) {
  claim identical(@current, old zone)

  @current = zone
}
