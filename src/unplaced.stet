// Which stations have arrivals that a selection couldn't use, because they had no position.
import ./selection { Observation }

pub data Entry { station: Text, event_count: Int, first_event_id: Int }

// Whether it sums up these events, of which there has to be at least one.
pub spec fn Entry.sums_up(self, event_ids: [Int]) -> Bool {
  event_ids.size > 0 and @event_count == event_ids.size and @first_event_id == event_ids[0]
}

// An entry for each station that was unplaced for one of the events so far.
pub type Tally { entries: Map<Text, Entry> = Map() }
  claim every code, entry in @entries { entry.station == code }

pub fn Tally.new() -> Tally { Tally {} }

// Whether it has just these events for the station.
pub spec fn Tally.has_counted(self, code: Text, event_ids: [Int]) -> Bool {
  if @entries.get(code) is some(entry) { entry.sums_up(event_ids) } else { event_ids.is_empty() }
}

// Whether the station's entry is as it was before, with this event added or else unchanged.
pub spec fn Tally.goes_on_from(
  self,
  before: Tally,
  code: Text,
  is_added: Bool,
  event_id: Int,
) -> Bool {
  if not is_added { return @entries.get(code) == before.entries.get(code) }
  earlier = before.entries.get(code)
  @entries.get(code) is some(entry)
    and entry.event_count == (earlier?.event_count else 0) + 1
    and entry.first_event_id == (earlier?.first_event_id else event_id)
}

pub fn Tally.add(edit self, observation: Observation) {
  claim every code: Text {
    @goes_on_from(old self, code, observation.unplaced.has(code), observation.event.id)
  }

  for station in observation.unplaced {
    invariant every code: Text {
      is_done = observation.unplaced.has(code) and not _rest.has(code)
      @goes_on_from(old self, code, is_done, observation.event.id)
    }

    first = Entry { station, event_count: 0, first_event_id: observation.event.id }
    @entries.get_or_insert(station, first).event_count += 1
  }
}

pub fn Tally.by_code(self) -> List<Entry> {
  @entries.values().sorted_by(entry => entry.station[..])
}
