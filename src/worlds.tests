// Small made-up networks and catalogs, and how to enter one into the server.
import json
import random { Rng }
import time
import ./scenes { admin, enter_arrivals, enter_event }

// ## A world

// Everything is on a grid around 0°N 40°E, which is so small that the model can take it for flat.
// A step is a hundredth of a degree.
pub type Steps = Int where -2 <= it <= 2
pub data Spot { east: Steps, north: Steps }

pub fn Spot.latitude(self) -> F64 { F64(@north) / 100.0 }
pub fn Spot.longitude(self) -> F64 { F64(4000 + @east) / 100.0 }

// Time goes in ticks of ten minutes. With so few, a fault or a position often begins or ends
// exactly at an origin time, an arrival or the moment of the request.
pub type Tick = Int where 0 <= it <= 7
pub type Delay = Int where 0 <= it <= 2

// A scene begins during this tick.
pub const present = 5

pub fn moment(tick: Int) -> Moment {
  (time.parse("2027-03-01T09:00:00Z") else panic("it's a time")) + 10m * (tick - present)
}

// These are the stations' codes, in order.
pub type Site = a | b | c | d | e | f

pub fn Site.code(self) -> Text { @name.upper_ascii() }

pub data ModelFault { is_clock: Bool, start: Tick, more_ticks: Delay? }
pub type ModelFaults = List<ModelFault> where it.size <= 3

pub fn ModelFault.end(self) -> Int? { @more_ticks.map(more => @start + 1 + more) }

// For the magnitudes 1, 2 and 3, how many steps of the grid further a station hears, if its reach
// names that magnitude. One that names none of them is no reach at all.
pub type Further = Int where 0 <= it <= 2
pub data ModelReach { further: [Further?; 3] }

pub type Km = Decimal(3)

// Each is a magnitude and a distance. The grid has distances that are exactly at these.
pub fn ModelReach.steps(self) -> List<(F64, Km)> {
  var steps = List<(F64, Km)>(), meters = 0
  for at, further in @further {
    meters += 1112 * (further else continue)
    steps.push((F64(at + 1), Km.units(meters)))
  }

  steps
}

pub const no_reach = ModelReach { further: [none; 3] }
pub const usual_reach = ModelReach { further: [1, none, 2] }

pub data ModelPosition { spot: Spot, reach: ModelReach }

// A station may have no position before it moves, or none after.
pub data ModelStation {
  first: ModelPosition?,
  moves_at: Tick,
  second: ModelPosition?,
  faults: ModelFaults,
}

pub data Picks { p: Delay?, s: Delay? }
pub type Halves = Int where 1 <= it <= 7
pub data ModelEvent { origin: Tick, epicenter: Spot, size: Halves?, picks: [Picks; 6] }
pub type ModelEvents = List<ModelEvent> where it.size <= 12

// The events' ids count from 1, and needn't follow their origin times.
pub data World { stations: [ModelStation; 6], events: ModelEvents }

pub fn ModelEvent.magnitude(self) -> F64? { @size.map(halves => F64(halves) / 2.0) }

pub fn ModelEvent.waves(self, site: Site) -> List<(Str, Int)> {
  var waves = List<(Str, Int)>()
  if @picks[Int(site)].p is some(delay) { waves.push(("P", @origin + delay)) }
  if @picks[Int(site)].s is some(delay) { waves.push(("S", @origin + delay)) }
  waves
}

pub fn ModelEvent.heard_by(self) -> List<Text> {
  Site.all.filter(site => not @waves(site).is_empty()).map(site => site.code())
}

// ## Entering a world

fn with_period(take body: json.Writer, start: Int, end: Int?) -> Text {
  body.put("starts_at", moment(start)).put("ends_at", end.map(tick => moment(tick))).finish()
}

pub fn ModelReach.short_form(self) -> Text {
  @steps().map(((magnitude, max_km)) => "{magnitude}:{max_km}").join(",")
}

fn enter_position(site: Site, position: ModelPosition, start: Int, end: Int?) {
  (spot, short) = (position.spot, position.reach.short_form())
  place = json.object().put("latitude", spot.latitude()).put("longitude", spot.longitude())
  var body = with_period(place, start, end)
  if not short.is_empty() { body = scenes.with_reach(body, scenes.reach_json(short)) }
  expect admin().post("/stations/{site.code()}/positions", body).status() == 201
}

// The faults are logged last, and each is ended afterward, as a repair is.
pub fn World.enter(self) {
  for site in Site.all.reversed() {
    station = @stations[Int(site)]
    expect admin().post("/stations", scenes.station_json(site.code())).status() == 201
    if station.second is some(second) { enter_position(site, second, station.moves_at, none) }
    if station.first is some(first) { enter_position(site, first, -1, station.moves_at) }
  }

  for event in @events {
    (latitude, longitude) = (event.epicenter.latitude(), event.epicenter.longitude())
    id = enter_event("{moment(event.origin)}", latitude, longitude, event.magnitude())
    arrivals = Site.all.flat_map(site => {
      event.waves(site).map(((phase, tick)) => (site.code(), phase, "{moment(tick)}"))
    })

    expect enter_arrivals(id, arrivals.map(each => (each.0[..], each.1, each.2[..]))).status()
      == 204
  }

  for site in Site.all {
    for fault in @stations[Int(site)].faults {
      kind = if fault.is_clock { "clock" } else { "outage" }
      id = scenes.log_fault(site.code(), kind, "{moment(fault.start)}")
      if fault.end() is some(end) {
        body = json.object().put("ends_at", moment(end)).finish()
        expect admin().patch("/faults/{id}", body).status() == 200
      }
    }
  }
}

// ## Crowded worlds

// A plain `stet test` only generates a few worlds, which are nearly empty. These ones are full, and
// every run tries all of them.
pub const crowded_seeds: List<u64> = [1, 2, 3, 4, 5, 6, 7, 8, 9, 10]

fn draw_spot(edit rng: Rng) -> Spot { Spot { east: rng.between(-2, 2), north: rng.between(-2, 2) } }

fn draw_delay(edit rng: Rng, chance: F64) -> Delay? {
  if rng.chance(chance) { Delay(rng.below(3)) } else { none }
}

fn draw_position(edit rng: Rng) -> ModelPosition {
  ModelPosition { spot: draw_spot(edit rng), reach: no_reach }
}

fn draw_station(edit rng: Rng) -> ModelStation {
  ModelStation {
    first: if rng.chance(0.85) { draw_position(edit rng) } else { none },
    moves_at: rng.below(8),
    second: if rng.chance(0.85) { draw_position(edit rng) } else { none },
    faults: List.filled_by(rng.below(4), _ => ModelFault {
      is_clock: rng.chance(0.5),
      start: rng.below(8),
      more_ticks: draw_delay(edit rng, 0.8),
    }),
  }
}

fn draw_event(edit rng: Rng) -> ModelEvent {
  var event = ModelEvent {
    origin: rng.below(8),
    epicenter: Spot { east: rng.between(-1, 1), north: rng.between(-1, 1) },
    size: none,
    picks: [Picks { p: none, s: none }; 6],
  }

  for edit picks in event.picks {
    picks = Picks { p: draw_delay(edit rng, 0.7), s: draw_delay(edit rng, 0.5) }
  }

  event
}

fn draw_reach(edit rng: Rng) -> ModelReach {
  var drawn = no_reach
  if rng.chance(0.3) { return drawn }
  for edit further in drawn.further {
    if rng.chance(0.8) { further = Further(rng.below(3)) }
  }

  drawn
}

pub fn crowded_world(seed: u64) -> World {
  var rng = random.new(seed)
  [a, b, c, d, e, f] = List.filled_by(6, _ => draw_station(edit rng)) else panic("there are six")
  var world = World {
    stations: [a, b, c, d, e, f],
    events: List.filled_by(12, _ => draw_event(edit rng)),
  }

  for edit station in world.stations {
    if edit station.first is some(position) { position.reach = draw_reach(edit rng) }
    if edit station.second is some(position) { position.reach = draw_reach(edit rng) }
  }

  for edit event in world.events {
    if rng.chance(0.85) { event.size = Halves(rng.between(1, 7)) }
  }

  world
}
