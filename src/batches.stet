// Goes through a period's events a batch at a time, so that a selection takes little memory, and
// other requests get a turn between its batches.
import server/db { Page, Tx }
import ./access
import ./events { Event }
import ./records { Sites }
import ./selection { Observation }

// ## How many events a batch has

// The most arrivals, faults or sightings that a batch may have, unless it's a single event. That
// many take some 30 MB, and keep other requests waiting for about a tenth of a second.
pub const usual_max_rows = 100_000

// The first batch is small, since nothing is known yet of how many rows an event has. Later ones
// may grow, to save round trips.
const max_first_events = 200
const max_later_events = 1000

// `events` is how many to ask for next.
type BatchSize { pub readonly max_rows: Int, max_events: Int, events: Int }

fn BatchSize.new(station_count: Int, max_rows: Int) -> BatchSize {
  // Each event has up to one sighting for each station, so those can be counted beforehand.
  events_that_fit = max_rows / max(station_count, 1)
  BatchSize {
    max_rows,
    max_events: events_that_fit.clamp(1, max_later_events),

    // Half leaves room for a P and an S at each station, which is nearly always enough.
    events: (events_that_fit / 2).clamp(1, max_first_events),
  }
}

// A batch that was a quarter full is still only half full when it's doubled, so it seldom overflows
// even if the next events have more rows.
fn BatchSize.grow_if_light(edit self, row_count: Int) {
  if row_count <= @max_rows / 4 { @events = min(2 * @events, @max_events) }
}

// A read that overflows doesn't say by how much, and each try wastes a full batch of rows. Going
// down by quarters takes half as many tries as going down by halves.
fn BatchSize.shrink_from(edit self, too_many_events: Int) { @events = too_many_events.ceil_div(4) }

// ## Reading them

// Reads the events whose origin time is at or after `from`, and before `until`, oldest first.
pub type Cursor {
  from: Moment?,
  until: Moment?,
  size: BatchSize,
  after: Text? = none,
  is_at_end: Bool = false,
}

pub fn Cursor.new(
  sites: Sites,
  from: Moment?,
  until: Moment?,
  max_rows: Int = usual_max_rows,
) -> Cursor {
  Cursor { from, until, size: BatchSize(sites.size, max_rows) }
}

pub inline fn Cursor.next_batch(edit self, edit tx: Tx, sites: Sites) -> List<Observation>? {
  if @is_at_end { return none }

  Page { items, next } = read_batch(edit tx, sites, @from, @until, @after, edit @size)
  @is_at_end = next is none
  @after = next
  items
}

// The events of all the batches that have been read so far.
pub spec fn events_read() -> [Observation] {
  read_batch.calls.flat_map(call => if call.result is some(batch) { batch.items } else { [] })
}

pub spec fn Cursor.is_where_last_batch_ended(self) -> Bool {
  if read_batch called {
    last read_batch returned batch and @after == batch.next and @is_at_end == (batch.next is none)
  } else {
    @after is none and not @is_at_end
  }
}

// Leaves in `size` how many events to ask for next.
fn read_batch(
  edit tx: Tx,
  sites: Sites,
  from: Moment?,
  until: Moment?,
  after: Text?,
  edit size: BatchSize,
) -> Page<Observation> {
  claim size.max_rows == old size.max_rows
  claim if succeeds {
    (last Tx.page<Event> returned read)
      and (last records.observe_batch(_, given, wanted, max_rows) returned some(batch))
      and identical(given, sites)
      and max_rows == size.max_rows
      and identical(wanted, read.items)
      and identical(result.items, batch.observations)
      and result.next == read.next
  }

  var rows = access.events()
  if from is some(start) { rows = rows.where("origin_time >= {start}") }
  if until is some(end) { rows = rows.where("origin_time < {end}") }

  loop {
    page = tx.page<Event>(rows, "origin_time, id", db.PageRequest { after, limit: size.events })
    if records.observe_batch(edit tx, sites, page.items, size.max_rows) is some(batch) {
      size.grow_if_light(batch.row_count)
      return Page { items: batch.observations, next: page.next }
    }

    size.shrink_from(page.items.size)
  }
}
