// Giving the stations other reaches changes nothing in their sightings but the hearing.
part of network

spec fn Station.differs_only_in_reach(self, other: Station) -> Bool {
  @faults == other.faults
    and @positions.size == other.positions.size
    and every at in 0..@positions.size {
      @positions[at].period == other.positions[at].period
        and identical(@positions[at].place, other.positions[at].place)
    }
}

spec fn Sighting.differs_only_in_hearing(self, other: Sighting) -> Bool {
  @station == other.station
    and @path == other.path
    and @standing == other.standing
    and @has_arrival == other.has_arrival
    and @s_waves == other.s_waves
}

pub spec fn differ_only_in_hearing(a: [Sighting], b: [Sighting]) -> Bool {
  a.size == b.size and every at in 0..a.size { a[at].differs_only_in_hearing(b[at]) }
}

pub proof fn reaches_change_only_hearing(a: Network, b: Network, quake: Quake) {
  require a.size == b.size
  require every at in 0..a.size {
    a.key_at(at) == b.key_at(at) and a.value_at(at).differs_only_in_reach(b.value_at(at))
  }

  claim if sightings(a, quake) returns by_a and sightings(b, quake) returns by_b {
    differ_only_in_hearing(by_a, by_b)
  }

  reaches_change_only_hearing_in_list(a.entry_list(), b.entry_list(), quake)
}

proof fn reaches_change_only_hearing_at_station(a: Station, b: Station, code: Str, quake: Quake) {
  require a.differs_only_in_reach(b)
  claim (sight(a, code, quake) is none) == (sight(b, code, quake) is none)
  claim if sight(a, code, quake) is some(by_a) and sight(b, code, quake) is some(by_b) {
    by_a.differs_only_in_hearing(by_b)
  }
}

proof fn reaches_change_only_hearing_in_list(
  a: [MapEntry<Text, Station>],
  b: [MapEntry<Text, Station>],
  quake: Quake,
) {
  require a.size == b.size
  require every at in 0..a.size {
    a[at].key == b[at].key and a[at].value.differs_only_in_reach(b[at].value)
  }

  claim differ_only_in_hearing(
    a.filter_map(entry => sight(entry.value, entry.key, quake)),
    b.filter_map(entry => sight(entry.value, entry.key, quake)),
  )

  if a.size > 0 {
    end = a.size - 1
    reaches_change_only_hearing_in_list(a[..end], b[..end], quake)
    reaches_change_only_hearing_at_station(a[end].value, b[end].value, a[end].key, quake)
  }
}
