// The places that vans drive to, and the table of travel times between them.

pub const max_places = 100

// A place's position in the Harbor. Places are never removed, so it stays the same.
pub type PlaceId = Int where 0 <= it < max_places

// The mission's center, where every trip starts and ends.
pub const center: PlaceId = 0

// What the coordinator calls a place, a gate or a van, such as "berth-7".
pub type Code = Text where is_code(it), "must be 1 to 40 lower-case letters, digits or hyphens"

fn is_code(text: Str) -> Bool {
  1 <= text.size <= 40 and text.bytes.all(byte => byte is 'a'..='z' | '0'..='9' | '-')
}

pub type Name = Text where 1 <= it.size <= 200

// A travel time includes the wait at a gate, and the time to get in and out.
pub type TravelMinutes = Int where 1 <= it <= 600

// A driver needs a pass for `gate` to stop here. `minutes_to` is this place's row of the table.
pub data Place { code: Code, name: Name, gate: Code?, minutes_to: List<Int> }

pub type Harbor { pub readonly places: List<Place> }

// `saved` is empty on a new server, which knows only the center.
pub fn Harbor.new(take saved: List<Place>) -> Harbor {
  if not saved.is_empty() { return Harbor { places: saved } }
  Harbor { places: [Place { code: "center", name: "The center", gate: none, minutes_to: [0] }] }
}

pub fn Harbor.travel(self, from: PlaceId, to: PlaceId) -> Duration {
  1m * @places[from].minutes_to[to]
}

// No drive between these places is quicker than this, even by way of others.
pub fn Harbor.least_travel(self, from: PlaceId, to: PlaceId) -> Duration {
  var out = @travel(from, to), back = out
  for other, place in @places {
    if other != from { out = min(out, 1m * @places[from].minutes_to[other]) }
    if other != to { back = min(back, 1m * place.minutes_to[to]) }
  }

  min(@travel(from, to), out + back)
}

pub fn Harbor.find(self, code: Str) -> PlaceId? {
  PlaceId.of(try @places.find_where(place => place.code == code))
}

// Travel times are by the other place's code. The way back takes as long as the way there, unless
// it's in `minutes_from`.
pub data PlaceDetails {
  name: Name,
  gate: Code? = none,
  minutes_to: Map<Text, TravelMinutes> = Map(),
  minutes_from: Map<Text, TravelMinutes> = Map(),
}

pub type PlaceError = unknown_place | missing_travel_time | too_many_places

// Adds or replaces a place. It needs a time to every other one, so that the table has no holes.
pub fn Harbor.put(edit self, code: Code, details: PlaceDetails) {
  for other in details.minutes_to.keys() + details.minutes_from.keys() {
    if other == code or @find(other) is none { fail PlaceError.unknown_place }
  }

  if @places.any(other => other.code != code and not details.minutes_to.has(other.code)) {
    fail PlaceError.missing_travel_time
  }

  id = @find(code) else (PlaceId.of(@places.size) else fail PlaceError.too_many_places)
  place = Place { code, name: details.name, gate: details.gate, minutes_to: [] }
  if id == @places.size { @places.push(place) } else { @places[id] = place }

  count = @places.size
  for edit each in @places { each.minutes_to.grow_to(count, 0) }
  for other in 0..count {
    if other == id { continue }
    there = details.minutes_to.get(@places[other].code) else panic("the times were checked above")
    @places[id].minutes_to[other] = there
    @places[other].minutes_to[id] = details.minutes_from.get(@places[other].code) else there
  }
}
