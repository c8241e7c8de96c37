// How well an earthquake was recorded, and whether that's well enough.
import ./compass
import ./events { Event }
import ./globe { Meters, Path }
import ./network { Sighting }

// ## An event's observation

// An event, and the stations as they were when it happened.
pub type Observation {
  pub readonly event: Event,
  pub readonly sightings: List<Sighting>,
  pub readonly counted: Counted,
  pub readonly unplaced: Set<Text>,  // These have an arrival, and had no position.
}
  claim network.has_no_repeats(@sightings)
  claim @counted.paths == paths_that_count(@sightings)
  claim @counted.s_station_count == count_with_s_wave(@sightings)

pub fn Observation.new(
  event: Event,
  take sightings: List<Sighting>,
  take unplaced: Set<Text>,
) -> Observation {
  proved require network.has_no_repeats(sightings)

  counted = counted_among(sightings)
  Observation { event, sightings, counted, unplaced }
}

pub spec fn Observation.qualifies(self, requirements: Requirements) -> Bool {
  requirements.hold_for(paths_that_count(@sightings), count_with_s_wave(@sightings))
}

pub fn Observation.is_usable(self, requirements: Requirements) -> Bool {
  claim result == @qualifies(requirements)

  requirements.are_met_by(@counted)
}

// ## The stations that count

// All that an event is judged by. There's one path for each station that counts.
pub type Counted {
  pub readonly paths: List<Path>,
  pub readonly s_station_count: Int,
  pub readonly nearest: Meters?,
  pub readonly largest_gap: Int,

  // However many stations there are, they lie in at most 360 directions, so it's quick to try each
  // broken station with them.
  directions: List<compass.Azimuth>,
}
  claim @nearest == @paths.map(path => path.meters).min()
  claim is_largest_gap(@paths, @largest_gap)
  claim @largest_gap == compass.largest_gap(azimuths(@paths))
  claim every azimuth in @directions {
    any path in @paths { path.azimuth == azimuth }
  }
  claim every path in @paths {
    if path.azimuth is some(azimuth) { @directions.has(azimuth) }
  }

fn Counted.new(take paths: List<Path>, s_station_count: Int) -> Counted {
  claim result.paths == old paths and result.s_station_count == s_station_count

  nearest = paths.map(path => path.meters).min()
  var directions = azimuths(paths)
  largest_gap = compass.largest_gap(directions)
  directions.sort()
  directions.dedup()
  Counted { paths, s_station_count, nearest, largest_gap, directions }
}

pub spec fn paths_that_count(sightings: [Sighting]) -> [Path] {
  sightings.filter(sighting => sighting.standing is :counted).map(sighting => sighting.path)
}

pub spec fn count_with_s_wave(sightings: [Sighting]) -> Int {
  sightings.count(sighting => sighting.standing is :counted and sighting.s_waves is :sound)
}

fn counted_among(sightings: [Sighting]) -> Counted {
  claim result.paths == paths_that_count(sightings)
  claim result.s_station_count == count_with_s_wave(sightings)
  claim result.paths.size == sightings.count(sighting => sighting.standing is :counted)
  claim every path in result.paths {
    any sighting in sightings { sighting.standing is :counted and sighting.path == path }
  }

  claim every sighting in sightings {
    if sighting.standing is :counted { result.paths.has(sighting.path) }
  }

  Counted(
    sightings.filter_map(each => if each.standing is :counted { each.path } else { none }),
    sightings.count(each => each.standing is :counted and each.s_waves is :sound),
  )
}

pub fn azimuths(paths: [Path]) -> List<compass.Azimuth> {
  claim every azimuth in result {
    any path in paths { path.azimuth == azimuth }
  }

  claim every path in paths {
    if path.azimuth is some(azimuth) { result.has(azimuth) }
  }

  paths.filter_map(path => path.azimuth)
}

// Whether a station lies strictly inside the arc that runs clockwise from `start`.
spec fn has_station_within(paths: [Path], start: Int, width: Int) -> Bool {
  any path in paths {
    path.azimuth is some(azimuth)
      and (start < azimuth < start + width or start < azimuth + 360 < start + width)
  }
}

// Whether some arc of this width has no station inside it, and every wider one has.
pub spec fn is_largest_gap(paths: [Path], width: Int) -> Bool {
  0 <= width <= 360
    and (any start in 0..360 { not has_station_within(paths, start, width) })
    and (width == 360 or every start in 0..360 { has_station_within(paths, start, width + 1) })
}

// What a repair would add to them. A station that counts already adds no path.
pub data Gain { path: Path? = none, has_s_wave: Bool = false }

spec fn Counted.paths_with(self, gain: Gain) -> [Path] {
  if gain.path is some(path) { @paths + [path] } else { @paths }
}

fn Counted.nearest_with(self, gain: Gain) -> Meters? {
  path = gain.path else return @nearest
  min(@nearest else path.meters, path.meters)
}

fn Counted.largest_gap_with(self, gain: Gain) -> Int {
  claim is_largest_gap(@paths_with(gain), result)

  azimuth = gain.path?.azimuth else return @largest_gap
  compass.largest_gap(@directions + [azimuth])
}

// ## The requirements

// A value that's exactly at a limit meets it.
pub data Requirements {
  min_stations: Int,
  max_nearest_meters: Int,
  max_gap_degrees: Int,
  min_s_stations: Int,
}

// The four requirements, as a researcher means them. This calls none of the code.
pub spec fn Requirements.hold_for(self, paths: [Path], s_stations: Int) -> Bool {
  paths.size >= @min_stations
    and s_stations >= @min_s_stations
    and (any path in paths { path.meters <= @max_nearest_meters })
    and (@max_gap_degrees >= 360
      or every start in 0..360 { has_station_within(paths, start, @max_gap_degrees + 1) })
}

fn Requirements.are_met_by(self, counted: Counted) -> Bool {
  claim result == @hold_for(counted.paths, counted.s_station_count)
  claim result
    == (counted.paths.size >= @min_stations
      and counted.s_station_count >= @min_s_stations
      and (any path in counted.paths { path.meters <= @max_nearest_meters })
      and compass.largest_gap(azimuths(counted.paths)) <= @max_gap_degrees)

  @are_met_with(counted, Gain {})
}

pub fn Requirements.are_met_with(self, counted: Counted, gain: Gain) -> Bool {
  claim result == @hold_for(
    counted.paths_with(gain),
    counted.s_station_count + (if gain.has_s_wave { 1 } else { 0 }),
  )

  // One more station never spoils an event, so a repair's rescues are all gain.
  claim if @hold_for(counted.paths, counted.s_station_count) { result }

  counted.paths.size + (if gain.path is none { 0 } else { 1 }) >= @min_stations
    and counted.s_station_count + (if gain.has_s_wave { 1 } else { 0 }) >= @min_s_stations
    and (counted.nearest_with(gain) is some(meters) and meters <= @max_nearest_meters)
    and counted.largest_gap_with(gain) <= @max_gap_degrees
}

// ## What can't change which stations count

pub proof fn same_paths_count(a: [Sighting], b: [Sighting]) {
  require network.differ_only_in_hearing(a, b)
  claim paths_that_count(a) == paths_that_count(b)
  claim count_with_s_wave(a) == count_with_s_wave(b)

  if a.size > 0 { same_paths_count(a[..a.size - 1], b[..b.size - 1]) }
}

// Whether the stations saw two events alike, apart from which of their waves were S waves.
pub spec fn differ_only_in_s_waves(a: [Sighting], b: [Sighting]) -> Bool {
  a.size == b.size
    and every at in 0..a.size { a[at] == Sighting { ..b[at], s_waves: a[at].s_waves } }
}

pub proof fn any_wave_counts(a: [Sighting], b: [Sighting]) {
  require differ_only_in_s_waves(a, b)
  claim paths_that_count(a) == paths_that_count(b)

  if a.size > 0 { any_wave_counts(a[..a.size - 1], b[..b.size - 1]) }
}
