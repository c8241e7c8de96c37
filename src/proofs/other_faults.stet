// The faults outside an earthquake's span can't matter to it, so records.stet doesn't read them.
part of network

spec fn Station.has_fault_at(self, kind: FaultKind, moment: Moment) -> Bool {
  any fault in @faults { fault.kind == kind and not is_outside(fault.period, moment) }
}

// Whether the two have the same kinds of fault at each moment from `first` to `last`.
spec fn Station.agrees_with(self, whole: Station, first: Moment, last: Moment) -> Bool {
  identical(@positions, whole.positions) and every moment: Moment {
    if first <= moment <= last {
      @has_fault_at(:outage, moment) == whole.has_fault_at(:outage, moment)
        and @has_fault_at(:clock, moment) == whole.has_fault_at(:clock, moment)
    }
  }
}

spec fn agree(part: Network, whole: Network, first: Moment, last: Moment) -> Bool {
  part.size == whole.size and every at in 0..whole.size {
    part.key_at(at) == whole.key_at(at)
      and part.value_at(at).agrees_with(whole.value_at(at), first, last)
  }
}

pub proof fn other_faults_change_nothing(
  part: Network,
  whole: Network,
  quake: Quake,
  first: Moment,
  last: Moment,
) {
  require agree(part, whole, first, last) and quake.is_within(first, last)
  claim if sightings(part, quake) returns by_part and sightings(whole, quake) returns by_whole {
    by_part == by_whole
  }

  (a, b) = (part.entry_list(), whole.entry_list())
  prove every at in 0..b.size {
    sight(a[at].value, a[at].key, quake) == sight(b[at].value, b[at].key, quake)
  } by {
    other_faults_change_no_sight(a[at].value, b[at].value, b[at].key, quake, first, last)
  }

  other_faults_change_no_list(a, b, quake)
}

pub proof fn faults_unplace_nothing(
  part: Network,
  whole: Network,
  quake: Quake,
  first: Moment,
  last: Moment,
) {
  require agree(part, whole, first, last)
  claim identical(unplaced(part, quake), unplaced(whole, quake))

  prove every code: Text { part.has(code) == whole.has(code) }
  prove every code: Text {
    is_placed(part, code, quake.origin_time) == is_placed(whole, code, quake.origin_time)
  }

  prove quake.arrivals.filter(arrival => not is_placed(part, arrival.station, quake.origin_time))
    == quake.arrivals.filter(arrival => not is_placed(whole, arrival.station, quake.origin_time))
}

proof fn other_faults_change_no_sight(
  part: Station,
  whole: Station,
  code: Str,
  quake: Quake,
  first: Moment,
  last: Moment,
) {
  require part.agrees_with(whole, first, last) and quake.is_within(first, last)
  claim sight(part, code, quake) == sight(whole, code, quake)

  prove part.s_waves(code, quake) == whole.s_waves(code, quake)

  prove part.standing(quake.origin_time, quake.first_arrival(code))
    == whole.standing(quake.origin_time, quake.first_arrival(code))
}

// If they change no station's sighting, they don't change the list of them.
proof fn other_faults_change_no_list(
  a: [MapEntry<Text, Station>],
  b: [MapEntry<Text, Station>],
  quake: Quake,
) {
  require a.size == b.size
  require every at in 0..a.size {
    sight(a[at].value, a[at].key, quake) == sight(b[at].value, b[at].key, quake)
  }

  claim a.filter_map(entry => sight(entry.value, entry.key, quake))
    == b.filter_map(entry => sight(entry.value, entry.key, quake))

  if a.size > 0 {
    other_faults_change_no_list(a[..a.size - 1], b[..b.size - 1], quake)
  }
}
