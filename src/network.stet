// The stations' histories, and what each station was doing during an earthquake.
// The parts prove that faults at other times change none of that, and reaches only the hearing.
part proofs/other_faults, proofs/other_reaches

import json { Json }
import sql { Row }
import ./globe { Path, Place }
import ./reach { Hearing, Magnitude, Reach }

// ## The stations' histories

// It includes its start but not its end. With no end, it's still going on.
pub data Period { starts_at: Moment, ends_at: Moment? }

pub fn is_period(starts_at: Moment, ends_at: Moment?) -> Bool {
  if ends_at is some(end) { starts_at < end } else { true }
}

// The claims use this in place of `covers`, so that a slip in the code can't change them too.
pub spec fn is_outside(period: Period, moment: Moment) -> Bool {
  moment < period.starts_at or (period.ends_at is some(end) and end <= moment)
}

pub fn Period.covers(self, moment: Moment) -> Bool {
  claim result == not is_outside(self, moment)

  @starts_at <= moment and (if @ends_at is some(end) { moment < end } else { true })
}

// Whether it covers a moment from `first` to `last`, both included.
fn Period.touches(self, first: Moment, last: Moment) -> Bool {
  claim result == any moment: Moment { first <= moment <= last and not is_outside(self, moment) }

  earliest = max(first, @starts_at)
  earliest <= last and @covers(earliest)
}

pub type FaultKind = outage | clock
pub FaultKind is Json, Row

pub data Position { period: Period, place: Place, reach: Reach? }
pub data Fault { period: Period, kind: FaultKind }
pub data Station { positions: List<Position> = [], faults: List<Fault> = [] }

// The stations, by their codes.
pub type Network = Map<Text, Station>

fn Station.position_at(self, moment: Moment) -> read Position? {
  @positions.first_where(position => position.period.covers(moment))
}

pub spec fn is_sound_at(station: Station, moment: Moment) -> Bool {
  every fault in station.faults { is_outside(fault.period, moment) }
}

pub spec fn stands_somewhere_at(station: Station, moment: Moment) -> Bool {
  any position in station.positions { not is_outside(position.period, moment) }
}

fn Station.is_broken_at(self, moment: Moment) -> Bool {
  claim result == not is_sound_at(self, moment)

  @faults.any(fault => fault.period.covers(moment))
}

// A station that has been closed may still have a fault, but there's nothing at its site to mend.
pub fn Station.needs_repair_at(self, moment: Moment) -> Bool {
  @position_at(moment) is not none and @is_broken_at(moment)
}

fn Station.had_fault(self, kind: FaultKind, first: Moment, last: Moment) -> Bool {
  @faults.any(fault => fault.kind == kind and fault.period.touches(first, last))
}

// ## An earthquake

pub data Arrival { station: Text, phase: Text, time: Moment }

fn Arrival.is_s_wave(self) -> Bool { @phase.starts_with("S") }

pub data Quake {
  origin_time: Moment,
  epicenter: Place,
  magnitude: Magnitude?,
  arrivals: List<Arrival>,
}

// A stretch of time that includes both of its ends.
pub data Span { first: Moment, last: Moment }

// From the origin time to the last arrival.
pub fn Quake.span(self) -> Span {
  claim @is_within(result.first, result.last)

  var span = Span { first: @origin_time, last: @origin_time }
  for arrival in @arrivals {
    span = Span { first: min(span.first, arrival.time), last: max(span.last, arrival.time) }
  }

  span
}

spec fn Quake.is_within(self, first: Moment, last: Moment) -> Bool {
  first <= @origin_time <= last and every arrival in @arrivals { first <= arrival.time <= last }
}

// ## What one station saw of it

// A silent station was working, but has no arrival for the event.
pub type Standing = counted | silent | outage | clock_fault
pub Standing is Json

pub fn Standing.is_broken(self) -> Bool {
  claim result == (self != :counted and self != :silent)

  self is :outage | :clock_fault
}

// What a station has of an event's S waves. They're spoiled if it timed each one during a fault,
// which can happen even if it counts, since a fault may begin after its first arrival.
pub type SWaves = absent | spoiled | sound

// One station, as seen from an epicenter.
pub data Sighting {
  station: Text,
  path: Path,
  standing: Standing,
  hearing: Hearing,
  has_arrival: Bool,
  s_waves: SWaves,
}

fn Quake.first_arrival(self, code: Str) -> Moment? {
  claim (result is none) == every arrival in @arrivals { arrival.station != code }
  claim if result is some(time) {
    (any arrival in @arrivals { arrival.station == code and arrival.time == time })
      and every arrival in @arrivals {
        if arrival.station == code { time <= arrival.time }
      }
  }

  @arrivals.filter_map(arrival => if arrival.station == code { arrival.time } else { none }).min()
}

// A station has to be working all the way from the origin time to its first arrival.
fn Station.standing(self, origin_time: Moment, first_arrival: Moment?) -> Standing {
  claim (result is :counted) == (first_arrival is not none and not result.is_broken())
  claim result.is_broken() == any fault in @faults {
    time = first_arrival else origin_time
    fault.period.touches(min(origin_time, time), max(origin_time, time))
  }

  // If it has both kinds of fault, it's shown as out.
  claim (result is :outage) == any fault in @faults {
    time = first_arrival else origin_time
    fault.kind is :outage and fault.period.touches(min(origin_time, time), max(origin_time, time))
  }

  claim if result is :counted {
    first_arrival is some(time) and is_sound_at(self, origin_time) and is_sound_at(self, time)
  }

  heard_at = first_arrival else origin_time
  (first, last) = (min(origin_time, heard_at), max(origin_time, heard_at))
  if @had_fault(:outage, first, last) { return :outage }
  if @had_fault(:clock, first, last) { return :clock_fault }
  if first_arrival is none { :silent } else { :counted }
}

spec fn is_s_wave_at(code: Str, arrival: Arrival) -> Bool {
  arrival.station == code and arrival.phase.size > 0 and arrival.phase[0] == 'S'
}

// Whether the station timed one of the earthquake's S waves while it was working.
spec fn timed_s_wave_soundly(station: Station, code: Str, quake: Quake) -> Bool {
  any arrival in quake.arrivals {
    is_s_wave_at(code, arrival) and is_sound_at(station, arrival.time)
  }
}

fn Station.s_waves(self, code: Str, quake: Quake) -> SWaves {
  claim (result is :absent) == every arrival in quake.arrivals { not is_s_wave_at(code, arrival) }
  claim (result is :sound) == timed_s_wave_soundly(self, code, quake)

  var found = SWaves.absent
  for arrival in quake.arrivals {
    if arrival.station != code or not arrival.is_s_wave() { continue }
    if not @is_broken_at(arrival.time) { return :sound }
    found = :spoiled
  }

  found
}

// Whether the station was working when the earthquake began, and when it timed one of its waves.
spec fn recorded_soundly(station: Station, code: Str, quake: Quake) -> Bool {
  is_sound_at(station, quake.origin_time) and any arrival in quake.arrivals {
    arrival.station == code and is_sound_at(station, arrival.time)
  }
}

// `quake` may have other stations' arrivals too, which is why `first_arrival` and `s_waves` filter
// by code. The claims call this with the whole earthquake. `sightings` passes only the station's
// share, to save time, and `own_arrivals_are_enough` shows that the result is the same.
fn sight(station: Station, code: Str, quake: Quake) -> Sighting? {
  claim (result is none)
    == every position in station.positions { is_outside(position.period, quake.origin_time) }
  claim if result is some(sighting) {
    sighting.station == code
      and sighting.standing == station.standing(quake.origin_time, quake.first_arrival(code))
      and sighting.has_arrival == (any arrival in quake.arrivals { arrival.station == code })
      and sighting.s_waves == station.s_waves(code, quake)
      and if sighting.standing is :counted { recorded_soundly(station, code, quake) }
  }

  claim if result is some(sighting) {
    any position in station.positions {
      not is_outside(position.period, quake.origin_time)
        and sighting.path == globe.path(quake.epicenter, position.place)
        and sighting.hearing == reach.hearing(position.reach, quake.magnitude, sighting.path.meters)
    }
  }

  position = try station.position_at(quake.origin_time)
  path = globe.path(quake.epicenter, position.place)
  first_arrival = quake.first_arrival(code)
  Sighting {
    station: code,
    path,
    standing: station.standing(quake.origin_time, first_arrival),
    hearing: reach.hearing(position.reach, quake.magnitude, path.meters),
    has_arrival: first_arrival is not none,
    s_waves: if first_arrival is none { :absent } else { station.s_waves(code, quake) },
  }
}

// ## What the whole network saw of it

fn Quake.unheard(self) -> Quake {
  Quake { origin_time: @origin_time, epicenter: @epicenter, magnitude: @magnitude, arrivals: [] }
}

spec fn Quake.is_share_of(self, whole: Quake, code: Text) -> Bool {
  identical(@unheard(), whole.unheard())
    and @arrivals == whole.arrivals.filter(arrival => arrival.station == code)
}

// For each station that has an arrival, the earthquake with only that station's.
fn Quake.by_station(self) -> Map<Text, Quake> {
  claim every code: Text { (result.get(code) else @unheard()).is_share_of(self, code) }

  var shares = Map<Text, Quake>()
  for at, arrival in @arrivals {
    invariant every code: Text {
      (shares.get(code) else @unheard()).is_share_of(
        Quake { ..self, arrivals: @arrivals[..at] },
        code,
      )
    }

    shares.get_or_insert(arrival.station, @unheard()).arrivals.push(arrival)
  }

  shares
}

proof fn own_arrivals_are_enough(station: Station, code: Text, share: Quake, whole: Quake) {
  require share.is_share_of(whole, code)
  claim sight(station, code, share) == sight(station, code, whole)

  prove share.first_arrival(code) == whole.first_arrival(code)
  prove station.s_waves(code, share) == station.s_waves(code, whole)
}

pub spec fn has_no_repeats(seen: [Sighting]) -> Bool {
  every j in 0..seen.size {
    every i in 0..j { seen[i].station != seen[j].station }
  }
}

// Returns the stations that had a position at the origin time.
pub fn sightings(network: Network, quake: Quake) -> List<Sighting> {
  // No station appears twice, however many arrivals or positions it has.
  claim has_no_repeats(result)

  // None counts on the word of a faulty clock, or while it's logged as out.
  claim every sighting in result {
    network.get(sighting.station) is some(station)
      and if sighting.standing is :counted { recorded_soundly(station, sighting.station, quake) }
  }

  // Nor does an S wave.
  claim every sighting in result {
    network.get(sighting.station) is some(station)
      and if sighting.s_waves is :sound { timed_s_wave_soundly(station, sighting.station, quake) }
  }

  // None is made up, and none is left out.
  claim every sighting in result {
    network.get(sighting.station) is some(station)
      and sight(station, sighting.station, quake) == sighting
  }

  claim every code, station in network {
    if sight(station, code, quake) is some(sighting) { result.has(sighting) }
  }

  // They're in the network's order.
  claim result == network.entry_list().filter_map(entry => sight(entry.value, entry.key, quake))

  // There may be thousands of stations, so each only goes through its own arrivals.
  (shares, unheard) = (quake.by_station(), quake.unheard())
  var found = List<Sighting>()
  for code, station in network {
    invariant every sighting in found { not _rest.has(sighting.station) }

    // The prover would take long to find this by itself.
    invariant found == network.entry_list()[..network.size - _rest.size()]
      .filter_map(entry => sight(entry.value, entry.key, quake))

    share = shares.get(code) else unheard
    proof own_arrivals_are_enough(station, code, share, quake)
    if sight(station, code, share) is some(sighting) { found.push(sighting) }
  }

  found
}

fn is_placed(network: Network, code: Str, moment: Moment) -> Bool {
  network.get(code) is some(station) and station.position_at(moment) is not none
}

// Whether the station has an arrival, and had no position at the origin time.
pub spec fn is_unplaced(code: Text, network: Network, quake: Quake) -> Bool {
  (any arrival in quake.arrivals { arrival.station == code })
    and if network.get(code) is some(station) {
      every position in station.positions { is_outside(position.period, quake.origin_time) }
    }
}

// Returns the stations whose arrivals can't be used for want of a position, earliest arrival first.
pub fn unplaced(network: Network, quake: Quake) -> Set<Text> {
  claim every code: Text { result.has(code) == is_unplaced(code, network, quake) }

  var unused =
    quake.arrivals.filter(arrival => not is_placed(network, arrival.station, quake.origin_time))
  unused.sort_by(arrival => (arrival.time, arrival.station[..]))
  Set.of(unused.map(arrival => arrival.station))
}
