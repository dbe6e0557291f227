// Where a van that has set off is. The service only hears of its stops, so the rest is worked out
// from the table.
import ./harbor { Harbor, PlaceId }

pub data Position { place: PlaceId, at: Moment }

pub data Whereabouts {
  // The drive that it's on. It's taken to finish that, so every plan for it goes on from
  // `drive_end`. Just after a report, the drive begins and ends at that stop.
  drive_start: Position,
  drive_end: Position,

  // The stop that was reported last, which is only for turning the van back. If it has been turned
  // since, this has when it's back there.
  last_stop: Position? = none,

  // An early release didn't save when a drive began, so `drive_start` is only the soonest it could.
  may_have_started_later: Bool = false,
}

// A van that's there then, and has reported no stop.
pub fn Whereabouts.at(position: Position) -> Whereabouts {
  Whereabouts { drive_start: position, drive_end: position }
}

// A van that's at this stop, or is on its way back to it.
pub fn Whereabouts.at_stop(stop: Position) -> Whereabouts {
  Whereabouts { drive_start: stop, drive_end: stop, last_stop: stop }
}

// Brings this up to date, for a van whose next stop is at `next`. Its drive takes the table's
// present time. Once that's over it's taken to have begun the next, unless it's overdue at a stop,
// from which it can't go on before now.
pub fn Whereabouts.as_of(self, now: Moment, harbor: Harbor, next: PlaceId) -> Whereabouts {
  (start, place) = if @drive_end.at < now and @drive_end.place != next {
    (@drive_end, next)
  } else {
    (@known_start(harbor), @drive_end.place)
  }

  end = Position { place, at: max(start.at + harbor.travel(start.place, place), now) }
  Whereabouts { drive_start: start, drive_end: end, last_stop: @last_stop }
}

// A van that an early release saved mustn't be taken to get anywhere sooner than was planned.
fn Whereabouts.known_start(self, harbor: Harbor) -> Position {
  if not @may_have_started_later { return @drive_start }
  planned = @drive_end.at - harbor.travel(@drive_start.place, @drive_end.place)
  Position { ..@drive_start, at: max(@drive_start.at, planned) }
}

// The van is taken to need as long to get back as it has been gone. One that has already been
// turned may still be on its way there.
pub fn Whereabouts.back_at_last_stop(self, now: Moment) -> Position? {
  last = try @last_stop
  Position { ..last, at: if now <= last.at { last.at } else { now + (now - last.at) } }
}
