fn second(n: Int) -> Moment { Moment.from_seconds(n) }

fn period(start: Int, end: Int?) -> Period {
  Period { starts_at: second(start), ends_at: end.map(n => second(n)) }
}

const epicenter = Place { latitude: 8.0, longitude: 39.0 }
const to_north = Place { latitude: 9.0, longitude: 39.0 }
const to_south = Place { latitude: 7.0, longitude: 39.0 }

// The earthquake is at second 100.
fn seen(station: Station, arrival_seconds: [Int]) -> List<Sighting> {
  arrivals = arrival_seconds.map(n => Arrival { station: "FURI", phase: "P", time: second(n) })
  sightings(Map.of_pairs([("FURI", station)]), Quake {
    origin_time: second(100),
    epicenter,
    magnitude: 2.0,
    arrivals,
  })
}

fn standing_with(faults: List<Fault>, arrival_seconds: [Int]) -> Standing {
  positions: List<Position> = [Position { period: period(0, none), place: to_north, reach: none }]
  found = seen(Station { positions, faults }, arrival_seconds)
  expect found.size == 1
  found[0].standing
}

fn clock(start: Int, end: Int?) -> Fault { Fault { period: period(start, end), kind: :clock } }
fn outage(start: Int, end: Int?) -> Fault { Fault { period: period(start, end), kind: :outage } }

test "a working station counts once if it has any arrival" {
  expect standing_with([], []) == :silent
  expect standing_with([], [110]) == :counted
  expect standing_with([], [120, 110]) == :counted
}

test "a fault matters from the origin time to the first arrival" {
  expect standing_with([clock(0, 100)], [120, 110]) == :counted
  expect standing_with([clock(0, 101)], [120, 110]) == :clock_fault
  expect standing_with([clock(103, 104)], [120, 110]) == :clock_fault
  expect standing_with([clock(110, none)], [120, 110]) == :clock_fault
  expect standing_with([clock(111, none)], [120, 110]) == :counted
  expect standing_with([clock(111, none)], [120]) == :clock_fault
}

test "a station with no arrival is judged at the origin time" {
  expect standing_with([outage(100, none)], []) == :outage
  expect standing_with([clock(100, none)], []) == :clock_fault
  expect standing_with([outage(101, none)], []) == :silent
}

test "an outage outweighs an arrival, and is named ahead of a clock fault" {
  expect standing_with([outage(0, none)], [110]) == :outage
  expect standing_with([clock(0, none), outage(0, none)], [110]) == :outage
}

test "a station is seen where it was at the origin time" {
  moved_at = each(100, 101)
  positions: List<Position> = [
    Position { period: period(moved_at, none), place: to_south, reach: none },
    Position { period: period(0, moved_at), place: to_north, reach: none },
  ]
  expect seen(Station { positions }, [110])[0].path.azimuth == if moved_at == 100 { 180 } else { 0 }
}

test "a station that had no position isn't seen, even if it has an arrival" {
  positions: List<Position> = [Position { period: period(101, none), place: to_north, reach: none }]
  expect seen(Station { positions }, [110]).is_empty()
}

test "hearing goes by the position at the origin time, whatever the faults and the arrivals" {
  (moved_at, fault_ends_at) = (each(100, 101), each(1, 200))
  arrival_seconds = List.filled(each(0, 1), 110)
  near: Reach = [reach.Step { magnitude: 2.0, max_km: 111 }]
  far: Reach = [reach.Step { magnitude: 2.0, max_km: 112 }]
  positions: List<Position> = [
    Position { period: period(moved_at, none), place: to_north, reach: far },
    Position { period: period(0, moved_at), place: to_north, reach: near },
  ]

  found = seen(Station { positions, faults: [outage(0, fault_ends_at)] }, arrival_seconds)
  expect found[0].hearing == if moved_at == 100 { :in_reach } else { :out_of_reach }
}

// Each arrival is a station's code, a phase and a second.
fn s_waves_with(faults: List<Fault>, picks: [(Str, Str, Int)]) -> SWaves {
  arrivals = picks.map(((station, phase, n)) => Arrival { station, phase, time: second(n) })
  quake = Quake { origin_time: second(100), epicenter, magnitude: none, arrivals }
  Station { faults }.s_waves("FURI", quake)
}

test "an S wave is an arrival of the station's own whose phase begins with S" {
  expect s_waves_with([], [("FURI", each("S", "Sg", "Sn", "ScP"), 120)]) == :sound
  expect s_waves_with([], [("FURI", each("P", "PmS", "PS"), 120), ("AAE", "S", 120)]) == :absent
}

test "S waves are spoiled only if a fault covers each of them" {
  kind = each(FaultKind.all)
  picks = [("FURI", "P", 110), ("FURI", "Sn", 120), ("FURI", "Sg", 125)]
  for (start, end, expected) in [
    (120, 126, SWaves.spoiled),
    (111, 120, SWaves.sound),
    (120, 125, SWaves.sound),
    (121, 126, SWaves.sound),
  ] {
    faults: List<Fault> = [Fault { period: period(start, end), kind }]
    expect s_waves_with(faults, picks) == expected
    expect s_waves_with(faults, picks.reversed()) == expected
  }
}
