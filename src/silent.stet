// Which working stations should have heard an event, and have no arrival for it. That points to a
// reach that's too hopeful, or to an outage that nobody logged.
import ./network { Sighting, Standing }
import ./selection { Observation }

pub spec fn was_in_reach_and(standing: Standing, code: Text, sightings: [Sighting]) -> Bool {
  any sighting in sightings {
    sighting.station == code and sighting.hearing is :in_reach and sighting.standing == standing
  }
}

pub spec fn should_have_heard(code: Text, sightings: [Sighting]) -> Bool {
  was_in_reach_and(:counted, code, sightings) or was_in_reach_and(:silent, code, sightings)
}

pub data Entry {
  station: Text,
  missed_count: Int,
  first_event_id: Int,
  last_event_id: Int,
  in_reach_count: Int,
}

// Whether it sums up these missed events, of which there has to be at least one.
pub spec fn Entry.sums_up(self, missed_ids: [Int]) -> Bool {
  missed_ids.size > 0
    and @missed_count == missed_ids.size
    and @first_event_id == missed_ids[0]
    and @last_event_id == missed_ids[missed_ids.size - 1]
}

pub spec fn Entry.comes_before(self, other: Entry) -> Bool {
  @missed_count > other.missed_count
    or (@missed_count == other.missed_count and @station < other.station)
}

pub data Misses { count: Int, first_event_id: Int, last_event_id: Int }
data Record { in_reach_count: Int = 0, misses: Misses? = none }

fn Record.add_miss(edit self, event_id: Int) {
  @misses = Misses {
    count: (@misses?.count else 0) + 1,
    first_event_id: @misses?.first_event_id else event_id,
    last_event_id: event_id,
  }
}

// A record for each station that should have heard one of the events so far.
pub type Tally { records: Map<Text, Record> = Map() }

pub fn Tally.new() -> Tally { Tally {} }

pub spec fn Tally.in_reach_count(self, code: Text) -> Int {
  @records.get(code)?.in_reach_count else 0
}

pub spec fn Tally.misses_of(self, code: Text) -> Misses? { @records.get(code)?.misses }

// Whether it has just these missed events for the station.
pub spec fn Tally.has_counted(self, code: Text, missed_ids: [Int]) -> Bool {
  misses = @misses_of(code) else return missed_ids.is_empty()
  missed_ids.size > 0
    and misses.count == missed_ids.size
    and misses.first_event_id == missed_ids[0]
    and misses.last_event_id == missed_ids[missed_ids.size - 1]
}

// Whether the station's record is as it was before, with what these sightings of an event add.
pub spec fn Tally.goes_on_from(
  self,
  before: Tally,
  code: Text,
  event_id: Int,
  sightings: [Sighting],
) -> Bool {
  earlier = before.misses_of(code)
  @in_reach_count(code)
      == before.in_reach_count(code) + (if should_have_heard(code, sightings) { 1 } else { 0 })
    and if was_in_reach_and(:silent, code, sightings) {
      @misses_of(code) is some(misses)
        and misses.count == (earlier?.count else 0) + 1
        and misses.first_event_id == (earlier?.first_event_id else event_id)
        and misses.last_event_id == event_id
    } else {
      @misses_of(code) == earlier
    }
}

pub fn Tally.add(edit self, observation: Observation) {
  claim every code: Text {
    @goes_on_from(old self, code, observation.event.id, observation.sightings)
  }

  for at, sighting in observation.sightings {
    invariant every code: Text {
      @goes_on_from(old self, code, observation.event.id, observation.sightings[..at])
    }

    if sighting.hearing != :in_reach or sighting.standing.is_broken() { continue }
    edit record = @records.get_or_insert(sighting.station, Record {})
    record.in_reach_count += 1
    if sighting.standing is :silent { record.add_miss(observation.event.id) }
  }
}

// The station that missed the most comes first. Ties go by code.
pub fn Tally.most_missed_first(self) -> List<Entry> {
  claim every entry in result {
    @misses_of(entry.station) is some(misses)
      and entry.missed_count == misses.count
      and entry.first_event_id == misses.first_event_id
      and entry.last_event_id == misses.last_event_id
      and entry.in_reach_count == @in_reach_count(entry.station)
  }

  claim every code: Text {
    @misses_of(code) is none or any entry in result { entry.station == code }
  }

  claim every i in 1..result.size { result[i - 1].comes_before(result[i]) }

  var entries = @records.filter_map((station, record) => {
    misses = try record.misses
    Entry {
      station,
      missed_count: misses.count,
      first_event_id: misses.first_event_id,
      last_event_id: misses.last_event_id,
      in_reach_count: record.in_reach_count,
    }
  })

  prove every j in 0..entries.size {
    every i in 0..j { entries[i].station != entries[j].station }
  }

  entries.sort_by(entry => (-entry.missed_count, entry.station[..]))
  entries
}
