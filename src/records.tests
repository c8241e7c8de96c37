// Compares the server with a plain model, on small worlds. The model is written from the spec's
// words, and calls none of the server's code.
import format
import json { Json }
import keys
import random { Rng }
import time
import server/scenarios
import server/test_db
import ./scenes { admin, enter_arrivals, enter_event, with_server }

with scenarios, Keys, keys.KeyChecks = scenes.test_keys()

// ## A world

// Everything is on a grid around 0°N 40°E, which is so small that the model can take it for flat.
// A step is a hundredth of a degree.
type Steps = Int where -2 <= it <= 2
data Spot { east: Steps, north: Steps }

const meters_per_step = 1111.9492664

fn Spot.latitude(self) -> F64 { F64(@north) / 100.0 }
fn Spot.longitude(self) -> F64 { F64(4000 + @east) / 100.0 }

// Time goes in ticks of ten minutes. With so few, a fault or a position often begins or ends
// exactly at an origin time, an arrival or the moment of the request.
type Tick = Int where 0 <= it <= 7
type Delay = Int where 0 <= it <= 2

// A scene begins during this tick.
const present = 5

fn moment(tick: Int) -> Moment {
  (time.parse("2027-03-01T09:00:00Z") else panic("it's a time")) + 10m * (tick - present)
}

// These are the stations' codes, in order.
type Site = a | b | c | d | e | f

fn Site.code(self) -> Text { @name.upper_ascii() }

data ModelFault { is_clock: Bool, start: Tick, more_ticks: Delay? }
type ModelFaults = List<ModelFault> where it.size <= 3

fn ModelFault.end(self) -> Int? { @more_ticks.map(more => @start + 1 + more) }

// For the magnitudes 1, 2 and 3, how many steps of the grid further a station hears, if its reach
// names that magnitude. One that names none of them is no reach at all.
type Further = Int where 0 <= it <= 2
data ModelReach { further: [Further?; 3] }

// Each is a magnitude and a distance. The grid has distances that are exactly at these.
fn ModelReach.steps(self) -> List<(F64, Km)> {
  var steps = List<(F64, Km)>(), meters = 0
  for at, further in @further {
    meters += 1112 * (further else continue)
    steps.push((F64(at + 1), Km.units(meters)))
  }

  steps
}

const no_reach = ModelReach { further: [none; 3] }
const usual_reach = ModelReach { further: [1, none, 2] }

data ModelPosition { spot: Spot, reach: ModelReach }

// A station may have no position before it moves, or none after.
data ModelStation {
  first: ModelPosition?,
  moves_at: Tick,
  second: ModelPosition?,
  faults: ModelFaults,
}

data Picks { p: Delay?, s: Delay? }
type Halves = Int where 1 <= it <= 7
data ModelEvent { origin: Tick, epicenter: Spot, size: Halves?, picks: [Picks; 6] }
type ModelEvents = List<ModelEvent> where it.size <= 12

// The events' ids count from 1, and needn't follow their origin times.
data World { stations: [ModelStation; 6], events: ModelEvents }

fn ModelEvent.magnitude(self) -> F64? { @size.map(halves => F64(halves) / 2.0) }

fn ModelEvent.waves(self, site: Site) -> List<(Str, Int)> {
  var waves = List<(Str, Int)>()
  if @picks[Int(site)].p is some(delay) { waves.push(("P", @origin + delay)) }
  if @picks[Int(site)].s is some(delay) { waves.push(("S", @origin + delay)) }
  waves
}

fn ModelEvent.heard_by(self) -> List<Text> {
  Site.all.filter(site => not @waves(site).is_empty()).map(site => site.code())
}

// ## What the server should say of it

fn ModelStation.faults_at(self, tick: Int) -> List<ModelFault> {
  @faults.filter(fault => fault.start <= tick < (fault.end() else 99))
}

fn ModelStation.position_at(self, tick: Int) -> ModelPosition? {
  if tick < @moves_at { @first } else { @second }
}

type Standing = counted | silent | outage | clock_fault

fn standing(station: ModelStation, origin: Int, arrivals: [Int]) -> Standing {
  var spoilers = List<ModelFault>()
  for tick in origin..=(arrivals.min() else origin) { spoilers.append(station.faults_at(tick)) }
  if spoilers.is_empty() {
    return if arrivals.is_empty() { :silent } else { :counted }
  }

  if spoilers.all(fault => fault.is_clock) { :clock_fault } else { :outage }
}

type Km = Decimal(3)
type Hearing = unknown | in_reach | out_of_reach

fn hearing(steps: [(F64, Km)], magnitude: F64?, distance: Km) -> Hearing {
  if steps.is_empty() { return :unknown }
  size = magnitude else return :unknown
  var verdict = Hearing.out_of_reach
  for (least, max_km) in steps {
    if least <= size {
      verdict = if distance <= max_km { :in_reach } else { :out_of_reach }
    }
  }

  verdict
}

data Seen {
  station: Text,
  standing: Standing,
  distance_km: Km,
  azimuth_degrees: Int?,
  hearing: Hearing,
}

fn World.seen_from(self, event: ModelEvent, default_reach: ModelReach) -> List<Seen> {
  var seen = List<Seen>()
  for site in Site.all {
    station = @stations[Int(site)]
    position = station.position_at(event.origin) else continue
    spot = position.spot
    reach = if position.reach == no_reach { default_reach } else { position.reach }
    (east, north) = (F64(spot.east - event.epicenter.east), F64(spot.north - event.epicenter.north))
    degrees = nearest_int(east.atan2(north).to_degrees() + 360.0) % 360
    distance_km = Km.units(nearest_int((east * east + north * north).sqrt() * meters_per_step))
    seen.push(Seen {
      station: site.code(),
      standing: standing(station, event.origin, event.waves(site).map(((_, tick)) => tick)),
      distance_km,
      azimuth_degrees: if spot == event.epicenter { none } else { degrees },
      hearing: hearing(reach.steps(), event.magnitude(), distance_km),
    })
  }

  seen
}

fn nearest_int(x: F64) -> Int { x.round().to_int() else panic("it's finite") }

// Walks once around the compass from the first station, a degree at a time.
fn walked_gaps(counted: [Seen]) -> List<Int> {
  azimuths = counted.filter_map(seen => seen.azimuth_degrees)
  first = azimuths.min() else return [360]
  var gaps = List<Int>()
  for degree in first..first + 360 {
    for _ in 0..azimuths.count(azimuth => azimuth == degree) { gaps.push(0) }
    gaps[gaps.size - 1] += 1
  }

  gaps
}

// The stations that have an S wave, which they timed while they were working.
fn World.sound_s_stations(self, event: ModelEvent) -> List<Text> {
  Site.all
    .filter(site => {
      event.picks[Int(site)].s is some(delay)
        and @stations[Int(site)].faults_at(event.origin + delay).is_empty()
    })
    .map(site => site.code())
}

// The stations that are supposed to give an S wave once they're mended.
fn ModelEvent.supposed_s_stations(self) -> List<Text> {
  Site.all
    .filter(site => @waves(site).is_empty() or @picks[Int(site)].s is not none)
    .map(site => site.code())
}

data Figures { station_count: Int, s_station_count: Int, nearest_km: Km?, largest_gap_degrees: Int }

fn figures(counted: [Seen], with_s: [Text]) -> Figures {
  Figures {
    station_count: counted.size,
    s_station_count: counted.count(seen => with_s.has(seen.station)),
    nearest_km: counted.map(seen => seen.distance_km).min(),
    largest_gap_degrees: walked_gaps(counted).max() else panic("there's always a gap"),
  }
}

data Question {
  stations: Int,
  km: Km,
  gap: Int,
  s_stations: Int? = none,
  from: Tick? = none,
  until: Tick? = none,
  default_reach: ModelReach = no_reach,
}

fn Question.accepts(self, figures: Figures) -> Bool {
  figures.station_count >= @stations
    and figures.s_station_count >= (@s_stations else 0)
    and (figures.nearest_km is some(km) and km <= @km)
    and figures.largest_gap_degrees <= @gap
}

data Listed {
  id: Int,
  origin_time: Moment,
  latitude: F64,
  longitude: F64,
  magnitude: F64?,
  figures: format.Flat<Figures>,
}

data Repair {
  station: Text,
  is_still_broken: Bool,
  rescued_count: Int,
  rescued_event_ids: List<Int>,
  out_of_reach_count: Int,
  assumed_count: Int,
}

data Unplaced { station: Text, event_count: Int, first_event_id: Int }

data Silent {
  station: Text,
  missed_count: Int,
  first_event_id: Int,
  last_event_id: Int,
  in_reach_count: Int,
}

data Answer is Json {
  events_considered: Int,
  events: List<Listed>,
  repairs: List<Repair>,
  unplaced_stations: List<Unplaced>,
  silent_stations: List<Silent>,
}

// What the coverages of these events say, taken together.
fn World.unplaced(self, ids: [Int]) -> List<Unplaced> {
  Site.all.filter_map(site => {
    own = ids.filter(id => @coverage(@events[id - 1]).unplaced_stations.has(site.code()))
    Unplaced { station: site.code(), event_count: own.size, first_event_id: try own.first() }
  })
}

// This too goes by the coverages.
fn World.silent(self, ids: [Int], default_reach: ModelReach) -> List<Silent> {
  in_reach = ids.flat_map(id => {
    stations = @coverage(@events[id - 1], default_reach).stations
    stations.filter(each => each.hearing is :in_reach).map(each => (id, each))
  })

  listed = Site.all.filter_map(site => {
    own = in_reach.filter(((_, seen)) => seen.station == site.code())
    missed = own.filter(((_, seen)) => seen.standing is :silent).map(((id, _)) => id)
    Silent {
      station: site.code(),
      missed_count: missed.size,
      first_event_id: try missed.first(),
      last_event_id: try missed.last(),
      in_reach_count: own.count(((_, seen)) => seen.standing is :counted | :silent),
    }
  })

  listed.sorted_by(each => -each.missed_count)
}

// An event that a station would be credited with if there were no reaches.
data NearMiss { id: Int, hearing: Hearing, is_recorded: Bool }

fn World.answer(self, question: Question) -> Answer {
  ids = List
    .filled_by(@events.size, at => at + 1)
    .filter(id => (question.from else 0) <= @events[id - 1].origin < (question.until else 99))
    .sorted_by(id => @events[id - 1].origin)

  var listed = List<Listed>(), near_misses = Map<Text, List<NearMiss>>()
  for id in ids {
    event = @events[id - 1]
    seen = @seen_from(event, question.default_reach)
    counted = seen.filter(each => each.standing is :counted)
    with_s = @sound_s_stations(event)
    is_usable = question.accepts(figures(counted, with_s))
    if is_usable {
      listed.push(Listed {
        id,
        origin_time: moment(event.origin),
        latitude: event.epicenter.latitude(),
        longitude: event.epicenter.longitude(),
        magnitude: event.magnitude(),
        figures: format.Flat(figures(counted, with_s)),
      })
    }

    for broken in seen.filter(each => each.standing is :outage | :clock_fault) {
      edit own = near_misses.get_or_insert(broken.station, [])
      mended = with_s + event.supposed_s_stations().filter(code => code == broken.station)
      if not is_usable and question.accepts(figures(counted + [broken], mended)) {
        own.push(NearMiss {
          id,
          hearing: broken.hearing,
          is_recorded: event.heard_by().has(broken.station),
        })
      }
    }

    // A station that counts may still have lost its S wave to a fault.
    for late in counted.filter(each => event.supposed_s_stations().has(each.station)) {
      if not is_usable and question.accepts(figures(counted, with_s + [late.station])) {
        near_misses.get_or_insert(late.station, [])
          .push(NearMiss { id, hearing: late.hearing, is_recorded: true })
      }
    }
  }

  var repairs = List<Repair>()
  for site in Site.all {
    own = near_misses.get(site.code()) else continue
    rescued = own.filter(each => each.hearing != :out_of_reach or each.is_recorded)
    station = @stations[Int(site)]
    repairs.push(Repair {
      station: site.code(),
      is_still_broken: not station.faults_at(present).is_empty()
        and station.position_at(present) is not none,
      rescued_count: rescued.size,
      rescued_event_ids: rescued.map(each => each.id),
      out_of_reach_count: own.size - rescued.size,
      assumed_count: rescued.count(each => each.hearing is :unknown and not each.is_recorded),
    })
  }

  repairs.sort_by(repair => -repair.rescued_count)
  Answer {
    events_considered: ids.size,
    events: listed,
    repairs,
    unplaced_stations: @unplaced(ids),
    silent_stations: @silent(ids, question.default_reach),
  }
}

data Coverage is Json {
  figures: format.Flat<Figures>,
  gaps_degrees: List<Int>,
  stations: List<Seen>,
  unplaced_stations: Set<Text>,
}

fn World.coverage(self, event: ModelEvent, default_reach: ModelReach = no_reach) -> Coverage {
  seen = @seen_from(event, default_reach)
  counted = seen.filter(each => each.standing is :counted)
  heard = event.heard_by()
  Coverage {
    figures: format.Flat(figures(counted, @sound_s_stations(event))),
    gaps_degrees: walked_gaps(counted),
    stations: seen.sorted_by(each => each.azimuth_degrees else -1),
    unplaced_stations: Set.of(heard.filter(code => seen.all(each => each.station != code))),
  }
}

// ## Asking the server

fn with_period(take body: json.Writer, start: Int, end: Int?) -> Text {
  body.put("starts_at", moment(start)).put("ends_at", end.map(tick => moment(tick))).finish()
}

fn ModelReach.short_form(self) -> Text {
  @steps().map(((magnitude, max_km)) => "{magnitude}:{max_km}").join(",")
}

fn enter_position(site: Site, position: ModelPosition, start: Int, end: Int?) {
  (spot, short) = (position.spot, position.reach.short_form())
  place = json.object().put("latitude", spot.latitude()).put("longitude", spot.longitude())
  var body = with_period(place, start, end)
  if not short.is_empty() { body = scenes.with_reach(body, scenes.reach_json(short)) }
  expect admin().post("/stations/{site.code()}/positions", body).status() == 201
}

// The faults are logged last, and each is ended afterward, as a repair is.
fn World.enter(self) {
  for site in Site.all.reversed() {
    station = @stations[Int(site)]
    expect admin().post("/stations", scenes.station_json(site.code())).status() == 201
    if station.second is some(second) { enter_position(site, second, station.moves_at, none) }
    if station.first is some(first) { enter_position(site, first, -1, station.moves_at) }
  }

  for event in @events {
    (latitude, longitude) = (event.epicenter.latitude(), event.epicenter.longitude())
    id = enter_event("{moment(event.origin)}", latitude, longitude, event.magnitude())
    arrivals = Site.all.flat_map(site => {
      event.waves(site).map(((phase, tick)) => (site.code(), phase, "{moment(tick)}"))
    })

    expect enter_arrivals(id, arrivals.map(each => (each.0[..], each.1, each.2[..]))).status()
      == 204
  }

  for site in Site.all {
    for fault in @stations[Int(site)].faults {
      kind = if fault.is_clock { "clock" } else { "outage" }
      id = scenes.log_fault(site.code(), kind, "{moment(fault.start)}")
      if fault.end() is some(end) {
        body = json.object().put("ends_at", moment(end)).finish()
        expect admin().patch("/faults/{id}", body).status() == 200
      }
    }
  }
}

fn Question.path(self) -> Text {
  var path = "/selection?min_stations={@stations}&max_nearest_km={@km}&max_gap_degrees={@gap}"
  if @s_stations is some(count) { path.add("&min_s_stations={count}") }
  if @from is some(tick) { path.add("&from={moment(tick)}") }
  if @until is some(tick) { path.add("&until={moment(tick)}") }
  if @default_reach != no_reach { path.add("&default_reach={@default_reach.short_form()}") }
  path
}

// The grid has distances and gaps that are exactly at these limits.
fn questions() -> List<Question> {
  var all = List<Question>()
  for stations in [1, 3, 4] {
    for meters in [1112, 3336] {
      for gap in [135, 180, 360] { all.push(Question { stations, km: Km.units(meters), gap }) }
    }
  }

  usual = Question { stations: 3, km: 3, gap: 270 }
  all.push(Question { ..usual, from: 3 })
  all.push(Question { ..usual, until: 3 })
  all.push(Question { ..usual, from: 2, until: 6 })
  all.push(Question { ..usual, default_reach: usual_reach })
  all.push(Question { ..usual, from: 2, until: 6, default_reach: usual_reach })
  all.push(Question { ..usual, s_stations: 0 })
  all.push(Question { ..usual, s_stations: 2 })
  for s_stations in 1..=3 {
    all.push(Question { stations: 1, km: 4, gap: 360, s_stations, default_reach: usual_reach })
  }

  all
}

fn World.compare_with_server(self) {
  with_server(() => {
    @enter()
    for question in questions() {
      expect json.decode_strict<Answer>(admin().get(question.path()).body) == @answer(question)
    }

    for at, event in @events {
      reply = admin().get("/events/{at + 1}/coverage")
      expect json.decode_strict<Coverage>(reply.body) == @coverage(event)

      with_default =
        admin().get("/events/{at + 1}/coverage?default_reach={usual_reach.short_form()}")
      expect json.decode_strict<Coverage>(with_default.body) == @coverage(event, usual_reach)
    }
  })
}

test "the server agrees with the model" (world: World) {
  set_time_limit(2m)
  world.compare_with_server()
}

// ## Crowded worlds

// A plain `stet test` only generates a few worlds, which are nearly empty. These ones are full, and
// every run tries all of them.
const crowded_seeds: List<u64> = [1, 2, 3, 4, 5, 6, 7, 8, 9, 10]

fn draw_spot(edit rng: Rng) -> Spot { Spot { east: rng.between(-2, 2), north: rng.between(-2, 2) } }

fn draw_delay(edit rng: Rng, chance: F64) -> Delay? {
  if rng.chance(chance) { Delay(rng.below(3)) } else { none }
}

fn draw_position(edit rng: Rng) -> ModelPosition {
  ModelPosition { spot: draw_spot(edit rng), reach: no_reach }
}

fn draw_station(edit rng: Rng) -> ModelStation {
  ModelStation {
    first: if rng.chance(0.85) { draw_position(edit rng) } else { none },
    moves_at: rng.below(8),
    second: if rng.chance(0.85) { draw_position(edit rng) } else { none },
    faults: List.filled_by(rng.below(4), _ => ModelFault {
      is_clock: rng.chance(0.5),
      start: rng.below(8),
      more_ticks: draw_delay(edit rng, 0.8),
    }),
  }
}

fn draw_event(edit rng: Rng) -> ModelEvent {
  var event = ModelEvent {
    origin: rng.below(8),
    epicenter: Spot { east: rng.between(-1, 1), north: rng.between(-1, 1) },
    size: none,
    picks: [Picks { p: none, s: none }; 6],
  }

  for edit picks in event.picks {
    picks = Picks { p: draw_delay(edit rng, 0.7), s: draw_delay(edit rng, 0.5) }
  }

  event
}

fn draw_reach(edit rng: Rng) -> ModelReach {
  var drawn = no_reach
  if rng.chance(0.3) { return drawn }
  for edit further in drawn.further {
    if rng.chance(0.8) { further = Further(rng.below(3)) }
  }

  drawn
}

fn crowded_world(seed: u64) -> World {
  var rng = random.new(seed)
  [a, b, c, d, e, f] = List.filled_by(6, _ => draw_station(edit rng)) else panic("there are six")
  var world = World {
    stations: [a, b, c, d, e, f],
    events: List.filled_by(12, _ => draw_event(edit rng)),
  }

  for edit station in world.stations {
    if edit station.first is some(position) { position.reach = draw_reach(edit rng) }
    if edit station.second is some(position) { position.reach = draw_reach(edit rng) }
  }

  for edit event in world.events {
    if rng.chance(0.85) { event.size = Halves(rng.between(1, 7)) }
  }

  world
}

test "the server agrees with the model in crowded worlds" {
  set_time_limit(2m)
  crowded_world(each(crowded_seeds)).compare_with_server()
}

// Reads all of the events, in batches of at most this many rows.
fn read_in_batches(edit tx: Tx, max_rows: Int) -> List<Observed> {
  sites = read_sites(edit tx, none)
  var all = List<Observed>(), after: Text? = none, size = first_batch_size(sites)
  loop {
    batch = read_batch(edit tx, sites, none, none, after, size, max_rows)
    all.append(batch.items)
    after = batch.next else return all
    size = batch.next_size
  }
}

test "however few rows a batch may have, the same events are observed alike" {
  set_time_limit(2m)
  var world = crowded_world(each(crowded_seeds[..3]))

  // With only one station placed, it's the arrivals and the faults that don't fit.
  for site in Site.all[1..] {
    world.stations[Int(site)].first = none
    world.stations[Int(site)].second = none
  }

  if each(true, false) {
    for edit event in world.events { event.picks = [Picks { p: none, s: none }; 6] }
  }

  with_server(() => {
    world.enter()
    with db.Pool = db.new_pool(), db.Db = test_db.of_scene() {
      whole = db.snapshot(tx => read_in_batches(edit tx, batch_rows))
      expect whole.size == world.events.size
      for max_rows in [0, 4, 6, 9, 16, 40] {
        expect db.snapshot(tx => read_in_batches(edit tx, max_rows)) == whole
      }
    }
  })
}

test "the crowded worlds have the cases that they're for" {
  worlds = crowded_seeds.map(seed => crowded_world(seed))
  coverages = worlds.flat_map(world => world.events.map(event => world.coverage(event)))
  seen = coverages.flat_map(coverage => coverage.stations)
  for standing in Standing.all {
    for hearing in Hearing.all {
      expect seen.any(each => each.standing == standing and each.hearing == hearing)
    }
  }

  expect seen.any(each => each.standing is :counted and each.azimuth_degrees is none)
  expect coverages.any(coverage => coverage.gaps_degrees.has(0))
  expect coverages.any(coverage => not coverage.unplaced_stations.is_empty())

  for question in questions() {
    answers = worlds.map(world => world.answer(question))
    repairs = answers.flat_map(answer => answer.repairs)
    expect answers.any(answer => 0 < answer.events.size < answer.events_considered)
    expect repairs.any(repair => repair.rescued_count > 0 and repair.is_still_broken)
    expect repairs.any(repair => repair.rescued_count == 0 and not repair.is_still_broken)
    expect answers.any(answer => answer.unplaced_stations.count(each => each.event_count > 1) > 1)
  }

  all_repairs =
    worlds.flat_map(world => questions().flat_map(question => world.answer(question).repairs))
  expect all_repairs.any(repair => repair.rescued_count > 0 and repair.out_of_reach_count > 0)
  expect all_repairs.any(repair => 0 < repair.assumed_count < repair.rescued_count)

  // A ranked station has a fault at present, and no position.
  expect worlds.any(world => {
    ranked = world.answer(questions()[0]).repairs.map(repair => repair.station)
    Site.all.any(site => {
      station = world.stations[Int(site)]
      ranked.has(site.code())
        and not station.faults_at(present).is_empty()
        and station.position_at(present) is none
    })
  })

  // A station is credited with an event that it counts for, since a fault spoiled its S wave.
  expect worlds.any(world => {
    questions().flat_map(question => world.answer(question).repairs).any(repair => {
      seen_in_rescues =
        repair.rescued_event_ids.flat_map(id => world.coverage(world.events[id - 1]).stations)
      seen_in_rescues.any(each => each.station == repair.station and each.standing is :counted)
    })
  })

  lists =
    worlds.flat_map(world => questions().map(question => world.answer(question).silent_stations))
  expect lists.any(list => list.any(each => 1 < each.missed_count < each.in_reach_count))
  expect lists.any(list => list.count(each => each.missed_count == 1) > 1)
  expect lists.any(list => not list.map(each => each.station).is_sorted())
}
