// Builds the answer to a researcher's question, an event at a time. The part proves the rules that
// follow for any right answer.
part proofs/right_answers

import format { Flat }
import json { Json }
import ./events { Event }
import ./network { Network }
import ./reach { Hearing }
import ./repairs { Tally }
import ./selection { Observation, Requirements }
import ./silent
import ./summary { Summary, summarize }
import ./unplaced

pub data Selected { event: Flat<Event>, summary: Flat<Summary> }

pub data RankedRepair {
  station: Text,
  is_still_broken: Bool,
  rescued_count: Int,
  rescued_event_ids: List<Int>,
  out_of_reach_count: Int,
  assumed_count: Int,
}

pub data Answer is Json {
  events_considered: Int,
  events: List<Selected>,
  repairs: List<RankedRepair>,
  unplaced_stations: List<unplaced.Entry>,
  silent_stations: List<silent.Entry>,
}

// ## Working it out

// `catalog` is every event that has been added. Only the proofs keep it, so it takes no memory.
pub type Survey {
  pub readonly requirements: Requirements,
  pub readonly catalog: ProofOnly<List<Observation>> = proof_only([]),
  events_considered: Int = 0,
  selected: List<Selected> = [],
  tally: Tally = Tally(),
  unplaced_tally: unplaced.Tally = unplaced.Tally(),
  silent_tally: silent.Tally = silent.Tally(),
}
  claim @events_considered == @catalog.size
  claim is_selection(@selected, @catalog, @requirements)
  claim every code: Text {
    @tally.credited_to(code) == rescued_by(code, @catalog, @requirements)
  }
  claim every code: Text {
    @tally.out_of_reach_count(code) == count_going_by(:out_of_reach, code, @catalog, @requirements)
  }
  claim every code: Text {
    @tally.assumed_count(code) == count_going_by(:unknown, code, @catalog, @requirements)
  }
  claim every code: Text {
    @tally.lists(code) == is_ranked(code, @catalog, @requirements)
  }
  claim every code: Text {
    @unplaced_tally.has_counted(code, unplaced_for(code, @catalog))
  }
  claim every code: Text { @silent_tally.has_counted(code, missed_by(code, @catalog)) }
  claim every code: Text {
    @silent_tally.in_reach_count(code) == count_in_reach(code, @catalog)
  }

pub fn Survey.new(requirements: Requirements) -> Survey {
  claim result.catalog.is_empty() and result.requirements == requirements

  Survey { requirements }
}

pub fn Survey.add_all(edit self, batch: [Observation]) {
  claim identical(@catalog, old @catalog + batch) and @requirements == old @requirements

  for observation in batch { @add(observation) }
}

fn Survey.add(edit self, observation: Observation) {
  claim identical(@catalog, old @catalog + [observation]) and @requirements == old @requirements

  @catalog = proof_only(@catalog + [observation])
  @events_considered += 1
  @tally.add(observation, @requirements)
  @unplaced_tally.add(observation)
  @silent_tally.add(observation)
  if observation.is_usable(@requirements) {
    figures = summarize(observation)
    @selected.push(Selected { event: Flat(observation.event), summary: Flat(figures) })
  }
}

pub fn Survey.finish(take self, stations: Network, now: Moment) -> Answer {
  claim result.is_right_for(@catalog, @requirements)
  claim result.tells_what_is_broken(stations, now)

  ranked = @tally.ranking().map(repair => RankedRepair {
    station: repair.station,
    is_still_broken: stations[repair.station].needs_repair_at(now),
    rescued_count: repair.credit.rescued_event_ids.size,
    rescued_event_ids: repair.credit.rescued_event_ids,
    out_of_reach_count: repair.credit.out_of_reach_count,
    assumed_count: repair.credit.assumed_count,
  })

  Answer {
    events_considered: @events_considered,
    events: take @selected,
    repairs: ranked,
    unplaced_stations: @unplaced_tally.by_code(),
    silent_stations: @silent_tally.most_missed_first(),
  }
}

// ## What the answer has to be

spec fn qualifying(catalog: [Observation], requirements: Requirements) -> [Observation] {
  catalog.filter(each => each.qualifies(requirements))
}

// Whether these are just the events that qualify, in order, each with its own figures.
spec fn is_selection(
  selected: [Selected],
  catalog: [Observation],
  requirements: Requirements,
) -> Bool {
  wanted = qualifying(catalog, requirements)
  selected.size == wanted.size and every at in 0..selected.size {
    identical(selected[at].event.value, wanted[at].event)
      and selected[at].summary.value.describes(wanted[at])
  }
}

spec fn rescued_by(code: Text, catalog: [Observation], requirements: Requirements) -> [Int] {
  catalog
    .filter(each => {
      repairs.is_rescuer(code, each, requirements)
        and not repairs.goes_by(:out_of_reach, code, each.sightings)
    })
    .map(each => each.event.id)
}

// The number of the station's near misses for which it has this hearing, and no arrival.
spec fn count_going_by(
  hearing: Hearing,
  code: Text,
  catalog: [Observation],
  requirements: Requirements,
) -> Int {
  catalog.count(each => {
    repairs.is_rescuer(code, each, requirements) and repairs.goes_by(hearing, code, each.sightings)
  })
}

spec fn is_ranked(code: Text, catalog: [Observation], requirements: Requirements) -> Bool {
  any each in catalog { repairs.is_ranked_for(code, each, requirements) }
}

spec fn RankedRepair.comes_before(self, other: RankedRepair) -> Bool {
  @rescued_count > other.rescued_count
    or (@rescued_count == other.rescued_count and @station < other.station)
}

// Whether these are just the broken stations and the rescuers, in order, each with its own rescues.
spec fn is_ranking(
  ranked: [RankedRepair],
  catalog: [Observation],
  requirements: Requirements,
) -> Bool {
  (every code: Text {
    is_ranked(code, catalog, requirements) == any repair in ranked { repair.station == code }
  })
    and (every i in 1..ranked.size { ranked[i - 1].comes_before(ranked[i]) })
    and every repair in ranked {
      repair.rescued_event_ids == rescued_by(repair.station, catalog, requirements)
        and repair.rescued_count == repair.rescued_event_ids.size
        and repair.out_of_reach_count
          == count_going_by(:out_of_reach, repair.station, catalog, requirements)
        and repair.assumed_count == count_going_by(:unknown, repair.station, catalog, requirements)
    }
}

// The events whose coverage has the station among its `unplaced_stations`.
spec fn unplaced_for(code: Text, catalog: [Observation]) -> [Int] {
  catalog.filter(each => each.unplaced.has(code)).map(each => each.event.id)
}

// Whether these are just the stations that were unplaced, by code, each with its own events.
spec fn is_unplaced_list(listed: [unplaced.Entry], catalog: [Observation]) -> Bool {
  (every code: Text {
    unplaced_for(code, catalog).is_empty() or any entry in listed { entry.station == code }
  })
    and (every i in 1..listed.size { listed[i - 1].station < listed[i].station })
    and every entry in listed { entry.sums_up(unplaced_for(entry.station, catalog)) }
}

// The events whose coverage has the station as `silent` and `in_reach`.
spec fn missed_by(code: Text, catalog: [Observation]) -> [Int] {
  catalog
    .filter(each => silent.was_in_reach_and(:silent, code, each.sightings))
    .map(each => each.event.id)
}

spec fn count_in_reach(code: Text, catalog: [Observation]) -> Int {
  catalog.count(each => silent.should_have_heard(code, each.sightings))
}

// Whether these are just the stations that missed an event, in order, each with its own figures.
spec fn is_silent_list(listed: [silent.Entry], catalog: [Observation]) -> Bool {
  (every code: Text {
    missed_by(code, catalog).is_empty() or any entry in listed { entry.station == code }
  })
    and (every i in 1..listed.size { listed[i - 1].comes_before(listed[i]) })
    and every entry in listed {
      entry.sums_up(missed_by(entry.station, catalog))
        and entry.in_reach_count == count_in_reach(entry.station, catalog)
    }
}

pub spec fn Answer.is_right_for(self, catalog: [Observation], requirements: Requirements) -> Bool {
  @events_considered == catalog.size
    and is_selection(@events, catalog, requirements)
    and is_ranking(@repairs, catalog, requirements)
    and is_unplaced_list(@unplaced_stations, catalog)
    and is_silent_list(@silent_stations, catalog)
}

// A technician is sent to each station that's broken, and never to an empty site.
pub spec fn Answer.tells_what_is_broken(self, stations: Network, now: Moment) -> Bool {
  every repair in @repairs {
    stations.get(repair.station) is some(station)
      and repair.is_still_broken
        == (network.stands_somewhere_at(station, now) and not network.is_sound_at(station, now))
  }
}
