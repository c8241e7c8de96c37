// Which stations have arrivals that a selection couldn't use, because they had no position.
import ./selection { Observation }

pub data Entry { station: Text, event_count: Int, first_event_id: Int }

// Whether it sums up these events, of which there has to be at least one.
pub spec fn Entry.sums_up(self, event_ids: [Int]) -> Bool {
  event_ids.size > 0 and @event_count == event_ids.size and @first_event_id == event_ids[0]
}

// An entry for each station that was unplaced for one of the events so far.
pub type Tally { entries: Map<Text, Entry> = Map() }
  claim every code, entry in @entries { entry.station == code }

pub fn Tally.new() -> Tally { Tally {} }

pub spec fn Tally.entry_for(self, code: Text) -> Entry? { @entries.get(code) }

// Whether it has just these events for the station.
pub spec fn Tally.has_counted(self, code: Text, event_ids: [Int]) -> Bool {
  if @entry_for(code) is some(entry) { entry.sums_up(event_ids) } else { event_ids.is_empty() }
}

pub fn Tally.add(edit self, observation: Observation) {
  for station in observation.unplaced {
    first = Entry { station, event_count: 0, first_event_id: observation.event_id }
    @entries.get_or_insert(station, first).event_count += 1
  }
}

pub fn Tally.by_code(self) -> List<Entry> {
  @entries.values().sorted_by(entry => entry.station[..])
}
