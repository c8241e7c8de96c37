// How well an earthquake was recorded, and whether that's well enough.
import ./compass
import ./events { Event }
import ./globe { Meters, Path }
import ./network { Sighting }

// An event, and the stations as they were when it happened.
pub type Observation {
  pub readonly event: Event,
  pub readonly sightings: List<Sighting>,
  pub readonly unplaced: Set<Text>,  // These have an arrival, and had no position.
}
  claim network.has_no_repeats(@sightings)

pub fn Observation.new(
  event: Event,
  take sightings: List<Sighting>,
  take unplaced: Set<Text>,
) -> Observation {
  proved require network.has_no_repeats(sightings)

  Observation { event, sightings, unplaced }
}

pub spec fn Observation.paths_that_count(self) -> [Path] {
  @sightings.filter(sighting => sighting.standing is :counted).map(sighting => sighting.path)
}

pub spec fn count_with_s_wave(sightings: [Sighting]) -> Int {
  sightings.count(sighting => sighting.standing is :counted and sighting.s_waves is :sound)
}

pub proof fn same_paths_count(a: [Sighting], b: [Sighting]) {
  require network.differ_only_in_hearing(a, b)
  claim a.filter(sighting => sighting.standing is :counted).map(sighting => sighting.path)
    == b.filter(sighting => sighting.standing is :counted).map(sighting => sighting.path)
  claim count_with_s_wave(a) == count_with_s_wave(b)

  if a.size > 0 { same_paths_count(a[..a.size - 1], b[..b.size - 1]) }
}

// Whether the stations saw two events alike, apart from which of their waves were S waves.
pub spec fn differ_only_in_s_waves(a: [Sighting], b: [Sighting]) -> Bool {
  a.size == b.size
    and every at in 0..a.size { a[at] == Sighting { ..b[at], s_waves: a[at].s_waves } }
}

pub proof fn any_wave_counts(a: [Sighting], b: [Sighting]) {
  require differ_only_in_s_waves(a, b)
  claim a.filter(sighting => sighting.standing is :counted).map(sighting => sighting.path)
    == b.filter(sighting => sighting.standing is :counted).map(sighting => sighting.path)

  if a.size > 0 { any_wave_counts(a[..a.size - 1], b[..b.size - 1]) }
}

// Returns one path for each station that counts.
pub fn Observation.counted_paths(self) -> List<Path> {
  claim result == @paths_that_count()
  claim result.size == @sightings.count(sighting => sighting.standing is :counted)
  claim every path in result {
    any sighting in @sightings { sighting.standing is :counted and sighting.path == path }
  }

  claim every sighting in @sightings {
    if sighting.standing is :counted { result.has(sighting.path) }
  }

  @sightings.filter_map(sighting => if sighting.standing is :counted {
    sighting.path
  } else {
    none
  })
}

pub fn Observation.s_station_count(self) -> Int {
  claim result == count_with_s_wave(@sightings)

  @sightings.count(sighting => sighting.standing is :counted and sighting.s_waves is :sound)
}

pub fn azimuths(paths: [Path]) -> List<compass.Azimuth> {
  claim every azimuth in result {
    any path in paths { path.azimuth == azimuth }
  }

  claim every path in paths {
    if path.azimuth is some(azimuth) { result.has(azimuth) }
  }

  paths.filter_map(path => path.azimuth)
}

// Whether a station lies strictly inside the arc that runs clockwise from `start`.
spec fn has_station_within(paths: [Path], start: Int, width: Int) -> Bool {
  any path in paths {
    path.azimuth is some(azimuth)
      and (start < azimuth < start + width or start < azimuth + 360 < start + width)
  }
}

// Whether some arc of this width has no station inside it, and every wider one has.
pub spec fn is_largest_gap(paths: [Path], width: Int) -> Bool {
  0 <= width <= 360
    and (any start in 0..360 { not has_station_within(paths, start, width) })
    and (width == 360 or every start in 0..360 { has_station_within(paths, start, width + 1) })
}

pub data Quality { station_count: Int, nearest: Meters?, largest_gap: Int }

pub fn measure(paths: [Path]) -> Quality {
  claim result.station_count == paths.size
  claim (result.nearest is none) == paths.is_empty()
  claim if result.nearest is some(meters) {
    (any path in paths { path.meters == meters }) and every path in paths { meters <= path.meters }
  }

  claim compass.is_widest_empty_arc(azimuths(paths), result.largest_gap)
  claim is_largest_gap(paths, result.largest_gap)

  Quality {
    station_count: paths.size,
    nearest: paths.map(path => path.meters).min(),
    largest_gap: compass.largest_gap(azimuths(paths)),
  }
}

// A value that's exactly at a limit meets it.
pub data Requirements {
  min_stations: Int,
  max_nearest_meters: Int,
  max_gap_degrees: Int,
  min_s_stations: Int,
}

// The four requirements, as a researcher means them. This calls none of the code.
pub spec fn Requirements.hold_for(self, paths: [Path], s_stations: Int) -> Bool {
  paths.size >= @min_stations
    and s_stations >= @min_s_stations
    and (any path in paths { path.meters <= @max_nearest_meters })
    and (@max_gap_degrees >= 360
      or every start in 0..360 { has_station_within(paths, start, @max_gap_degrees + 1) })
}

pub fn Requirements.are_met_by(self, paths: [Path], s_stations: Int) -> Bool {
  claim result == @hold_for(paths, s_stations)
  claim result
    == (paths.size >= @min_stations
      and s_stations >= @min_s_stations
      and (any path in paths { path.meters <= @max_nearest_meters })
      and compass.largest_gap(azimuths(paths)) <= @max_gap_degrees)

  quality = measure(paths)
  nearest = quality.nearest else return false
  quality.station_count >= @min_stations
    and s_stations >= @min_s_stations
    and nearest <= @max_nearest_meters
    and quality.largest_gap <= @max_gap_degrees
}

// The stations that count for an event. However many there are, they lie in at most 360 directions,
// so it's quick to try each broken station with them.
pub type Counted {
  pub readonly paths: List<Path>,
  nearest: Meters?,
  directions: List<compass.Azimuth>,
}
  claim @nearest == @paths.map(path => path.meters).min()
  claim every azimuth in @directions {
    any path in @paths { path.azimuth == azimuth }
  }
  claim every path in @paths {
    if path.azimuth is some(azimuth) { @directions.has(azimuth) }
  }

pub fn Counted.new(take paths: List<Path>) -> Counted {
  claim result.paths == old paths

  var directions = azimuths(paths)
  directions.sort()
  directions.dedup()
  Counted { nearest: paths.map(path => path.meters).min(), directions, paths }
}

fn Counted.largest_gap_with(self, extra: Path) -> Int {
  claim is_largest_gap(@paths + [extra], result)

  azimuth = extra.azimuth else return compass.largest_gap(@directions)
  compass.largest_gap(@directions + [azimuth])
}

// Whether they'd be met if one more station counted.
pub fn Requirements.are_met_with(
  self,
  counted: Counted,
  s_stations: Int,
  extra: Path,
  has_s_wave: Bool,
) -> Bool {
  claim result == @hold_for(counted.paths + [extra], s_stations + (if has_s_wave { 1 } else { 0 }))

  // One more station never spoils an event, so a repair's rescues are all gain.
  claim if @are_met_by(counted.paths, s_stations) { result }

  counted.paths.size + 1 >= @min_stations
    and s_stations + (if has_s_wave { 1 } else { 0 }) >= @min_s_stations
    and min(counted.nearest else extra.meters, extra.meters) <= @max_nearest_meters
    and counted.largest_gap_with(extra) <= @max_gap_degrees
}

pub spec fn Observation.qualifies(self, requirements: Requirements) -> Bool {
  requirements.hold_for(@paths_that_count(), count_with_s_wave(@sightings))
}

pub fn Observation.is_usable(self, requirements: Requirements) -> Bool {
  claim result == @qualifies(requirements)

  requirements.are_met_by(@counted_paths(), @s_station_count())
}
