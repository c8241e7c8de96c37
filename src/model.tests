// Compares the server with a plain model, on small worlds. The model is written from the spec's
// words, and calls none of the server's code.
import format
import json { Json }
import keys
import server/scenarios
import ./scenes { admin, with_server }
import ./worlds {
  Km, ModelEvent, ModelFault, ModelPosition, ModelReach, ModelStation, Site, Tick, World,
  crowded_seeds, crowded_world, moment, no_reach, present, usual_reach,
}

with scenarios, Keys, keys.KeyChecks = scenes.test_keys()

// ## What the server should say of a world

const meters_per_step = 1111.9492664

fn ModelStation.faults_at(self, tick: Int) -> List<ModelFault> {
  @faults.filter(fault => fault.start <= tick < (fault.end() else 99))
}

fn ModelStation.position_at(self, tick: Int) -> ModelPosition? {
  if tick < @moves_at { @first } else { @second }
}

type Standing = counted | silent | outage | clock_fault

fn standing(station: ModelStation, origin: Int, arrivals: [Int]) -> Standing {
  var spoilers = List<ModelFault>()
  for tick in origin..=(arrivals.min() else origin) { spoilers.append(station.faults_at(tick)) }
  if spoilers.is_empty() {
    return if arrivals.is_empty() { :silent } else { :counted }
  }

  if spoilers.all(fault => fault.is_clock) { :clock_fault } else { :outage }
}

type Hearing = unknown | in_reach | out_of_reach

fn hearing(steps: [(F64, Km)], magnitude: F64?, distance: Km) -> Hearing {
  if steps.is_empty() { return :unknown }
  size = magnitude else return :unknown
  var verdict = Hearing.out_of_reach
  for (least, max_km) in steps {
    if least <= size {
      verdict = if distance <= max_km { :in_reach } else { :out_of_reach }
    }
  }

  verdict
}

data Seen {
  station: Text,
  standing: Standing,
  distance_km: Km,
  azimuth_degrees: Int?,
  hearing: Hearing,
}

fn World.seen_from(self, event: ModelEvent, default_reach: ModelReach) -> List<Seen> {
  var seen = List<Seen>()
  for site in Site.all {
    station = @stations[Int(site)]
    position = station.position_at(event.origin) else continue
    spot = position.spot
    reach = if position.reach == no_reach { default_reach } else { position.reach }
    (east, north) = (F64(spot.east - event.epicenter.east), F64(spot.north - event.epicenter.north))
    degrees = nearest_int(east.atan2(north).to_degrees() + 360.0) % 360
    distance_km = Km.units(nearest_int((east * east + north * north).sqrt() * meters_per_step))
    seen.push(Seen {
      station: site.code(),
      standing: standing(station, event.origin, event.waves(site).map(((_, tick)) => tick)),
      distance_km,
      azimuth_degrees: if spot == event.epicenter { none } else { degrees },
      hearing: hearing(reach.steps(), event.magnitude(), distance_km),
    })
  }

  seen
}

fn nearest_int(x: F64) -> Int { x.round().to_int() else panic("it's finite") }

// Walks once around the compass from the first station, a degree at a time.
fn walked_gaps(counted: [Seen]) -> List<Int> {
  azimuths = counted.filter_map(seen => seen.azimuth_degrees)
  first = azimuths.min() else return [360]
  var gaps = List<Int>()
  for degree in first..first + 360 {
    for _ in 0..azimuths.count(azimuth => azimuth == degree) { gaps.push(0) }
    gaps[gaps.size - 1] += 1
  }

  gaps
}

// The stations that have an S wave, which they timed while they were working.
fn World.sound_s_stations(self, event: ModelEvent) -> List<Text> {
  Site.all
    .filter(site => {
      event.picks[Int(site)].s is some(delay)
        and @stations[Int(site)].faults_at(event.origin + delay).is_empty()
    })
    .map(site => site.code())
}

// The stations that are supposed to give an S wave once they're mended.
fn ModelEvent.supposed_s_stations(self) -> List<Text> {
  Site.all
    .filter(site => @waves(site).is_empty() or @picks[Int(site)].s is not none)
    .map(site => site.code())
}

data Figures { station_count: Int, s_station_count: Int, nearest_km: Km?, largest_gap_degrees: Int }

fn figures(counted: [Seen], with_s: [Text]) -> Figures {
  Figures {
    station_count: counted.size,
    s_station_count: counted.count(seen => with_s.has(seen.station)),
    nearest_km: counted.map(seen => seen.distance_km).min(),
    largest_gap_degrees: walked_gaps(counted).max() else panic("there's always a gap"),
  }
}

data Question {
  stations: Int,
  km: Km,
  gap: Int,
  s_stations: Int? = none,
  from: Tick? = none,
  until: Tick? = none,
  default_reach: ModelReach = no_reach,
}

fn Question.accepts(self, figures: Figures) -> Bool {
  figures.station_count >= @stations
    and figures.s_station_count >= (@s_stations else 0)
    and (figures.nearest_km is some(km) and km <= @km)
    and figures.largest_gap_degrees <= @gap
}

data Listed {
  id: Int,
  origin_time: Moment,
  latitude: F64,
  longitude: F64,
  magnitude: F64?,
  figures: format.Flat<Figures>,
}

data Repair {
  station: Text,
  is_still_broken: Bool,
  rescued_count: Int,
  rescued_event_ids: List<Int>,
  out_of_reach_count: Int,
  assumed_count: Int,
}

data Unplaced { station: Text, event_count: Int, first_event_id: Int }

data Silent {
  station: Text,
  missed_count: Int,
  first_event_id: Int,
  last_event_id: Int,
  in_reach_count: Int,
}

data Answer is Json {
  events_considered: Int,
  events: List<Listed>,
  repairs: List<Repair>,
  unplaced_stations: List<Unplaced>,
  silent_stations: List<Silent>,
}

// What the coverages of these events say, taken together.
fn World.unplaced(self, ids: [Int]) -> List<Unplaced> {
  Site.all.filter_map(site => {
    own = ids.filter(id => @coverage(@events[id - 1]).unplaced_stations.has(site.code()))
    Unplaced { station: site.code(), event_count: own.size, first_event_id: try own.first() }
  })
}

// This too goes by the coverages.
fn World.silent(self, ids: [Int], default_reach: ModelReach) -> List<Silent> {
  in_reach = ids.flat_map(id => {
    stations = @coverage(@events[id - 1], default_reach).stations
    stations.filter(each => each.hearing is :in_reach).map(each => (id, each))
  })

  listed = Site.all.filter_map(site => {
    own = in_reach.filter(((_, seen)) => seen.station == site.code())
    missed = own.filter(((_, seen)) => seen.standing is :silent).map(((id, _)) => id)
    Silent {
      station: site.code(),
      missed_count: missed.size,
      first_event_id: try missed.first(),
      last_event_id: try missed.last(),
      in_reach_count: own.count(((_, seen)) => seen.standing is :counted | :silent),
    }
  })

  listed.sorted_by(each => -each.missed_count)
}

// An event that a station would be credited with if there were no reaches.
data NearMiss { id: Int, hearing: Hearing, is_recorded: Bool }

fn World.answer(self, question: Question) -> Answer {
  ids = List
    .filled_by(@events.size, at => at + 1)
    .filter(id => (question.from else 0) <= @events[id - 1].origin < (question.until else 99))
    .sorted_by(id => @events[id - 1].origin)

  var listed = List<Listed>(), near_misses = Map<Text, List<NearMiss>>()
  for id in ids {
    event = @events[id - 1]
    seen = @seen_from(event, question.default_reach)
    counted = seen.filter(each => each.standing is :counted)
    with_s = @sound_s_stations(event)
    is_usable = question.accepts(figures(counted, with_s))
    if is_usable {
      listed.push(Listed {
        id,
        origin_time: moment(event.origin),
        latitude: event.epicenter.latitude(),
        longitude: event.epicenter.longitude(),
        magnitude: event.magnitude(),
        figures: format.Flat(figures(counted, with_s)),
      })
    }

    for broken in seen.filter(each => each.standing is :outage | :clock_fault) {
      edit own = near_misses.get_or_insert(broken.station, [])
      mended = with_s + event.supposed_s_stations().filter(code => code == broken.station)
      if not is_usable and question.accepts(figures(counted + [broken], mended)) {
        own.push(NearMiss {
          id,
          hearing: broken.hearing,
          is_recorded: event.heard_by().has(broken.station),
        })
      }
    }

    // A station that counts may still have lost its S wave to a fault.
    for late in counted.filter(each => event.supposed_s_stations().has(each.station)) {
      if not is_usable and question.accepts(figures(counted, with_s + [late.station])) {
        near_misses.get_or_insert(late.station, [])
          .push(NearMiss { id, hearing: late.hearing, is_recorded: true })
      }
    }
  }

  var repairs = List<Repair>()
  for site in Site.all {
    own = near_misses.get(site.code()) else continue
    rescued = own.filter(each => each.hearing != :out_of_reach or each.is_recorded)
    station = @stations[Int(site)]
    repairs.push(Repair {
      station: site.code(),
      is_still_broken: not station.faults_at(present).is_empty()
        and station.position_at(present) is not none,
      rescued_count: rescued.size,
      rescued_event_ids: rescued.map(each => each.id),
      out_of_reach_count: own.size - rescued.size,
      assumed_count: rescued.count(each => each.hearing is :unknown and not each.is_recorded),
    })
  }

  repairs.sort_by(repair => -repair.rescued_count)
  Answer {
    events_considered: ids.size,
    events: listed,
    repairs,
    unplaced_stations: @unplaced(ids),
    silent_stations: @silent(ids, question.default_reach),
  }
}

data Coverage is Json {
  figures: format.Flat<Figures>,
  gaps_degrees: List<Int>,
  stations: List<Seen>,
  unplaced_stations: Set<Text>,
}

fn World.coverage(self, event: ModelEvent, default_reach: ModelReach = no_reach) -> Coverage {
  seen = @seen_from(event, default_reach)
  counted = seen.filter(each => each.standing is :counted)
  heard = event.heard_by()
  Coverage {
    figures: format.Flat(figures(counted, @sound_s_stations(event))),
    gaps_degrees: walked_gaps(counted),
    stations: seen.sorted_by(each => each.azimuth_degrees else -1),
    unplaced_stations: Set.of(heard.filter(code => seen.all(each => each.station != code))),
  }
}

// ## Asking the server

fn Question.path(self) -> Text {
  var path = "/selection?min_stations={@stations}&max_nearest_km={@km}&max_gap_degrees={@gap}"
  if @s_stations is some(count) { path.add("&min_s_stations={count}") }
  if @from is some(tick) { path.add("&from={moment(tick)}") }
  if @until is some(tick) { path.add("&until={moment(tick)}") }
  if @default_reach != no_reach { path.add("&default_reach={@default_reach.short_form()}") }
  path
}

// The grid has distances and gaps that are exactly at these limits.
fn questions() -> List<Question> {
  var all = List<Question>()
  for stations in [1, 3, 4] {
    for meters in [1112, 3336] {
      for gap in [135, 180, 360] { all.push(Question { stations, km: Km.units(meters), gap }) }
    }
  }

  usual = Question { stations: 3, km: 3, gap: 270 }
  all.push(Question { ..usual, from: 3 })
  all.push(Question { ..usual, until: 3 })
  all.push(Question { ..usual, from: 2, until: 6 })
  all.push(Question { ..usual, default_reach: usual_reach })
  all.push(Question { ..usual, from: 2, until: 6, default_reach: usual_reach })
  all.push(Question { ..usual, s_stations: 0 })
  all.push(Question { ..usual, s_stations: 2 })
  for s_stations in 1..=3 {
    all.push(Question { stations: 1, km: 4, gap: 360, s_stations, default_reach: usual_reach })
  }

  all
}

fn World.compare_with_server(self) {
  with_server(() => {
    @enter()
    for question in questions() {
      expect json.decode_strict<Answer>(admin().get(question.path()).body) == @answer(question)
    }

    for at, event in @events {
      reply = admin().get("/events/{at + 1}/coverage")
      expect json.decode_strict<Coverage>(reply.body) == @coverage(event)

      with_default =
        admin().get("/events/{at + 1}/coverage?default_reach={usual_reach.short_form()}")
      expect json.decode_strict<Coverage>(with_default.body) == @coverage(event, usual_reach)
    }
  })
}

test "the server agrees with the model" (world: World) {
  set_time_limit(2m)
  world.compare_with_server()
}

test "the server agrees with the model in crowded worlds" {
  set_time_limit(2m)
  crowded_world(each(crowded_seeds)).compare_with_server()
}

test "the crowded worlds have the cases that they're for" {
  crowded = crowded_seeds.map(seed => crowded_world(seed))
  coverages = crowded.flat_map(world => world.events.map(event => world.coverage(event)))
  seen = coverages.flat_map(coverage => coverage.stations)
  for standing in Standing.all {
    for hearing in Hearing.all {
      expect seen.any(each => each.standing == standing and each.hearing == hearing)
    }
  }

  expect seen.any(each => each.standing is :counted and each.azimuth_degrees is none)
  expect coverages.any(coverage => coverage.gaps_degrees.has(0))
  expect coverages.any(coverage => not coverage.unplaced_stations.is_empty())

  for question in questions() {
    answers = crowded.map(world => world.answer(question))
    repairs = answers.flat_map(answer => answer.repairs)
    expect answers.any(answer => 0 < answer.events.size < answer.events_considered)
    expect repairs.any(repair => repair.rescued_count > 0 and repair.is_still_broken)
    expect repairs.any(repair => repair.rescued_count == 0 and not repair.is_still_broken)
    expect answers.any(answer => answer.unplaced_stations.count(each => each.event_count > 1) > 1)
  }

  all_repairs =
    crowded.flat_map(world => questions().flat_map(question => world.answer(question).repairs))
  expect all_repairs.any(repair => repair.rescued_count > 0 and repair.out_of_reach_count > 0)
  expect all_repairs.any(repair => 0 < repair.assumed_count < repair.rescued_count)

  // A ranked station has a fault at present, and no position.
  expect crowded.any(world => {
    ranked = world.answer(questions()[0]).repairs.map(repair => repair.station)
    Site.all.any(site => {
      station = world.stations[Int(site)]
      ranked.has(site.code())
        and not station.faults_at(present).is_empty()
        and station.position_at(present) is none
    })
  })

  // A station is credited with an event that it counts for, since a fault spoiled its S wave.
  expect crowded.any(world => {
    questions().flat_map(question => world.answer(question).repairs).any(repair => {
      seen_in_rescues =
        repair.rescued_event_ids.flat_map(id => world.coverage(world.events[id - 1]).stations)
      seen_in_rescues.any(each => each.station == repair.station and each.standing is :counted)
    })
  })

  lists =
    crowded.flat_map(world => questions().map(question => world.answer(question).silent_stations))
  expect lists.any(list => list.any(each => 1 < each.missed_count < each.in_reach_count))
  expect lists.any(list => list.count(each => each.missed_count == 1) > 1)
  expect lists.any(list => not list.map(each => each.station).is_sorted())
}
