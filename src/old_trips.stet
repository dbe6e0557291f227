// Reads the trips that earlier releases saved. Nothing else uses these types.
part of trip

data Drive { from: Position, to: Position }
type PhaseV1 = planned | running(Position) | heading_home

data TripV1 {
  number: Int,
  van: Text,
  driver: Text? = none,
  phase: PhaseV1 = :planned,
  departs_at: Moment,
  ends_at: Moment,
  aboard: Int = 0,
  stops: List<Stop>,
  last_stop: Position? = none,
  pencilled: Text? = none,
  drive: Drive? = none,
}

pub TripV1 is store.Row

pub Trip is store.Row {
  version = 2
  fn upgrade(take old: TripV1) -> Trip { old.upgraded() }
}

fn TripV1.upgraded(self) -> Trip {
  Trip {
    number: @number,
    van: @van,
    driver: @driver,
    pencilled: @pencilled,
    phase: match @phase {
      :planned => :planned
      :running(next) => :running(@whereabouts(next))
      :heading_home => :heading_home(@whereabouts(Position { place: center, at: @ends_at }))
    },
    departs_at: @departs_at,
    ends_at: @ends_at,
    aboard: @aboard,
    stops: @stops,
  }
}

// `next` is where the trip was to go on from. A running trip's drive, if it had one, ended there.
fn TripV1.whereabouts(self, next: Position) -> Whereabouts {
  if @drive is some(Drive { from, to }) {
    return Whereabouts { drive_start: from, drive_end: to, last_stop: @last_stop }
  }

  Whereabouts {
    drive_start: @last_stop else Position { place: center, at: @departs_at },
    drive_end: next,
    last_stop: @last_stop,
    may_have_started_later: true,
  }
}
