// Holds the one zone that UDP and TCP both answer from.
import ./zone { Zone }

pub shared port Served = CurrentZone { zone, replace }

pub type CurrentZone { current: Frozen<Zone> }

pub fn CurrentZone.new(take zone: Zone) -> CurrentZone {
  claim identical(result.current.value, old zone)

  CurrentZone { current: Frozen.of(zone) }
}

// Don't keep the result across a wait, or a slow client could keep a replaced zone in memory.
fn CurrentZone.zone(self) -> Frozen<Zone> {
  claim identical(result, @current)

  @current
}

fn CurrentZone.replace(edit self, take zone: Frozen<Zone>) {
  claim identical(@current, old zone)

  @current = zone
}
