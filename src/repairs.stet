// Which broken stations might have made more events usable.
import ./network { Sighting }
import ./reach { Hearing }
import ./selection { Gain, Observation, Requirements }

// What the station would have added to the event if it had had no fault, if anything.
fn gain_from_repair(sighting: Sighting) -> Gain? {
  match sighting.standing {
    // One with no arrival is supposed to have given an S wave. Any other gives just what it has.
    :outage | :clock_fault => Gain {
      path: sighting.path,
      has_s_wave: not sighting.has_arrival or sighting.s_waves != :absent,
    }
    :counted if sighting.s_waves is :spoiled => Gain { has_s_wave: true }
    :counted | :silent => none
  }
}

// What became of the near misses that a station would have rescued by counting.
pub data Credit {
  rescued_event_ids: List<Int> = [],
  out_of_reach_count: Int = 0,
  assumed_count: Int = 0,
}

fn Credit.add(edit self, event_id: Int, sighting: Sighting) {
  // An arrival shows that the station heard the event, whatever its reach says.
  if sighting.has_arrival { return @rescued_event_ids.push(event_id) }
  match sighting.hearing {
    :in_reach => @rescued_event_ids.push(event_id)
    :out_of_reach => @out_of_reach_count += 1
    :unknown => {
      @rescued_event_ids.push(event_id)
      @assumed_count += 1
    }
  }
}

pub data Repair { station: Text, credit: Credit }

// A credit for every station that was broken during one of the events so far, or is a rescuer.
pub type Tally { credits: Map<Text, Credit> = Map() }

pub fn Tally.new() -> Tally { Tally {} }

pub spec fn Tally.lists(self, code: Text) -> Bool { @credits.has(code) }

pub spec fn Tally.credited_to(self, code: Text) -> [Int] {
  if @credits.get(code) is some(credit) { credit.rescued_event_ids } else { [] }
}

pub spec fn Tally.out_of_reach_count(self, code: Text) -> Int {
  @credits.get(code)?.out_of_reach_count else 0
}

pub spec fn Tally.assumed_count(self, code: Text) -> Int {
  @credits.get(code)?.assumed_count else 0
}

// Whether the station's credit is as it was before, with this event added if it's a rescuer.
pub spec fn Tally.goes_on_from(
  self,
  before: Tally,
  code: Text,
  is_added: Bool,
  observation: Observation,
) -> Bool {
  is_taken = is_added and goes_by(:out_of_reach, code, observation.sightings)
  is_assumed = is_added and goes_by(:unknown, code, observation.sightings)
  @credited_to(code)
      == before.credited_to(code)
        + (if is_added and not is_taken { [observation.event.id] } else { [] })
    and @out_of_reach_count(code)
      == before.out_of_reach_count(code) + (if is_taken { 1 } else { 0 })
    and @assumed_count(code) == before.assumed_count(code) + (if is_assumed { 1 } else { 0 })
}

pub fn Tally.add(edit self, observation: Observation, requirements: Requirements) {
  claim every code: Text {
    @goes_on_from(old self, code, is_rescuer(code, observation, requirements), observation)
  }

  claim every code: Text {
    @lists(code) == ((old self).lists(code) or is_ranked_for(code, observation, requirements))
  }

  is_usable = observation.is_usable(requirements)
  for at, sighting in observation.sightings {
    invariant every code: Text {
      is_done = any seen in observation.sightings[..at] {
        seen.station == code and would_rescue(seen, observation, requirements)
      }

      @goes_on_from(old self, code, is_done, observation)
    }

    invariant every code: Text {
      @lists(code)
        == ((old self).lists(code) or any seen in observation.sightings[..at] {
          seen.station == code
            and (seen.standing.is_broken() or would_rescue(seen, observation, requirements))
        })
    }

    gain = gain_from_repair(sighting) else continue
    is_near_miss = not is_usable and requirements.are_met_with(observation.counted, gain)

    // A broken station is ranked even if it rescues nothing.
    if is_near_miss or sighting.standing.is_broken() {
      edit credit = @credits.get_or_insert(sighting.station, Credit {})
      if is_near_miss { credit.add(observation.event.id, sighting) }
    }
  }
}

// The station with the most rescues comes first. Ties go by code.
pub fn Tally.ranking(self) -> List<Repair> {
  claim result.size == @credits.size
  claim every repair in result { @credits.get(repair.station) == repair.credit }
  claim every code, _ in @credits {
    any repair in result { repair.station == code }
  }

  claim every i in 1..result.size {
    result[i - 1].credit.rescued_event_ids.size >= result[i].credit.rescued_event_ids.size
  }

  claim every i in 1..result.size {
    if result[i - 1].credit.rescued_event_ids.size == result[i].credit.rescued_event_ids.size {
      result[i - 1].station < result[i].station
    }
  }

  var repairs = @credits.map((station, credit) => Repair { station, credit })
  repairs.sort_by(repair => (-repair.credit.rescued_event_ids.size, repair.station[..]))
  repairs
}

// ## Who has to be credited

// Whether the event is unusable, and wouldn't be if this station had had no fault.
spec fn would_rescue(
  sighting: Sighting,
  observation: Observation,
  requirements: Requirements,
) -> Bool {
  paths = selection.paths_that_count(observation.sightings)
  s_stations = selection.count_with_s_wave(observation.sightings)
  not observation.qualifies(requirements) and match sighting.standing {
    :outage | :clock_fault => {
      gained = if sighting.has_arrival and sighting.s_waves is :absent { 0 } else { 1 }
      requirements.hold_for(paths + [sighting.path], s_stations + gained)
    }
    :counted => sighting.s_waves is :spoiled and requirements.hold_for(paths, s_stations + 1)
    :silent => false
  }
}

// Whether the station would be credited with the event if there were no reaches.
pub spec fn is_rescuer(code: Text, observation: Observation, requirements: Requirements) -> Bool {
  any sighting in observation.sightings {
    sighting.station == code and would_rescue(sighting, observation, requirements)
  }
}

pub proof fn same_rescuers(code: Text, a: Observation, b: Observation, requirements: Requirements) {
  require network.differ_only_in_hearing(a.sightings, b.sightings)
  claim is_rescuer(code, a, requirements) == is_rescuer(code, b, requirements)

  selection.same_paths_count(a.sightings, b.sightings)
}

// Whether the station has no arrival for the event, so that this hearing is all there is to go by.
pub spec fn goes_by(hearing: Hearing, code: Text, sightings: [Sighting]) -> Bool {
  any sighting in sightings {
    sighting.station == code and sighting.hearing == hearing and not sighting.has_arrival
  }
}

pub spec fn was_broken(code: Text, sightings: [Sighting]) -> Bool {
  any sighting in sightings {
    sighting.station == code and sighting.standing is :outage | :clock_fault
  }
}

pub spec fn is_ranked_for(
  code: Text,
  observation: Observation,
  requirements: Requirements,
) -> Bool {
  was_broken(code, observation.sightings) or is_rescuer(code, observation, requirements)
}

// A researcher who doesn't ask for S waves never gains or loses an event or a repair by them.
pub proof fn s_waves_matter_only_if_asked_for(
  code: Text,
  a: Observation,
  b: Observation,
  requirements: Requirements,
) {
  require requirements.min_s_stations == 0
  require selection.differ_only_in_s_waves(a.sightings, b.sightings)
  claim a.qualifies(requirements) == b.qualifies(requirements)
  claim is_rescuer(code, a, requirements) == is_rescuer(code, b, requirements)
  claim is_ranked_for(code, a, requirements) == was_broken(code, a.sightings)

  selection.any_wave_counts(a.sightings, b.sightings)
}
