// Which broken stations might have made more events usable.
import ./network { Sighting }
import ./selection { Observation, Requirements }

// Whether the event is unusable, and wouldn't be if this broken station had counted too.
spec fn would_rescue(
  sighting: Sighting,
  observation: Observation,
  requirements: Requirements,
) -> Bool {
  sighting.standing is :outage | :clock_fault
    and not observation.qualifies(requirements)
    and requirements.hold_for(observation.paths_that_count() + [sighting.path])
}

pub spec fn is_rescuer(code: Text, observation: Observation, requirements: Requirements) -> Bool {
  any sighting in observation.sightings {
    sighting.station == code and would_rescue(sighting, observation, requirements)
  }
}

pub spec fn was_broken(code: Text, sightings: [Sighting]) -> Bool {
  any sighting in sightings {
    sighting.station == code and sighting.standing is :outage | :clock_fault
  }
}

// Returns the codes of the stations that could each have rescued the event alone.
fn rescuers(observation: Observation, requirements: Requirements) -> Set<Text> {
  claim every code: Text {
    result.has(code) == is_rescuer(code, observation, requirements)
  }

  var codes = Set<Text>()
  counted = observation.counted_paths()
  if requirements.are_met_by(counted) { return codes }
  for sighting in observation.sightings {
    if sighting.standing.is_broken() and requirements.are_met_with(counted, sighting.path) {
      codes.add(sighting.station)
    }
  }

  codes
}

pub data Repair { station: Text, rescued_event_ids: List<Int> }

// The events that each station might have rescued, for every station that was broken during one of
// the events so far.
pub type Tally { rescued: Map<Text, List<Int>> = Map() }

pub fn Tally.new() -> Tally { Tally {} }

pub spec fn Tally.lists(self, code: Text) -> Bool { @rescued.has(code) }

pub spec fn Tally.credited_to(self, code: Text) -> [Int] {
  if @rescued.get(code) is some(ids) { ids } else { [] }
}

pub fn Tally.add(edit self, observation: Observation, requirements: Requirements) {
  claim every code: Text {
    @credited_to(code)
      == (old self).credited_to(code)
        + if is_rescuer(code, observation, requirements) { [observation.event_id] } else { [] }
  }

  claim every code: Text {
    @lists(code) == ((old self).lists(code) or was_broken(code, observation.sightings))
  }

  @enter_broken_stations(observation.sightings)
  codes = rescuers(observation, requirements)
  for rescuer in codes {
    invariant every code: Text {
      @credited_to(code)
        == (old self).credited_to(code)
          + if codes.has(code) and not _rest.has(code) { [observation.event_id] } else { [] }
    }

    @rescued.get_or_insert(rescuer, []).push(observation.event_id)
  }
}

// A broken station is ranked even if it rescues nothing.
fn Tally.enter_broken_stations(edit self, sightings: [Sighting]) {
  claim every code: Text { @credited_to(code) == (old self).credited_to(code) }
  claim every code: Text {
    @lists(code) == ((old self).lists(code) or was_broken(code, sightings))
  }

  for sighting in sightings {
    if sighting.standing.is_broken() and not @rescued.has(sighting.station) {
      @rescued[sighting.station] = []
    }
  }
}

// The station with the most rescues comes first. Ties go by code.
pub fn Tally.ranking(self) -> List<Repair> {
  claim result.size == @rescued.size
  claim every repair in result { @rescued.get(repair.station) == repair.rescued_event_ids }
  claim every code, _ in @rescued {
    any repair in result { repair.station == code }
  }

  claim every i in 1..result.size {
    result[i - 1].rescued_event_ids.size >= result[i].rescued_event_ids.size
  }

  claim every i in 1..result.size {
    if result[i - 1].rescued_event_ids.size == result[i].rescued_event_ids.size {
      result[i - 1].station < result[i].station
    }
  }

  var repairs = @rescued.map((station, rescued_event_ids) => Repair { station, rescued_event_ids })
  repairs.sort_by(repair => (-repair.rescued_event_ids.size, repair.station[..]))
  repairs
}
