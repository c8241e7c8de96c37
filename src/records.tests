// Compares the server with a plain model, on small generated worlds. The model is written from the
// spec's words, and calls none of the server's code.
import json
import keys
import server/scenarios
import ./scenes { admin, enter_arrivals, enter_event, with_server }

with scenarios, Keys, keys.KeyChecks = scenes.test_keys()

// Every event is at 0°N 40°E, so that the directions and distances are known without trigonometry.
table Site  | code: Str | latitude: F64 | longitude: F64 | azimuth: Int | meters: Int {
  east      | "E"       | 0.0           | 40.1           | 90           | 11_119
  far_north | "FN"      | 0.5           | 40.0           | 0            | 55_597
  north     | "N"       | 0.1           | 40.0           | 0            | 11_119
  south     | "S"       | -0.5          | 40.0           | 180          | 55_597
  west      | "W"       | 0.0           | 39.5           | 270          | 55_597
}

// With so few times, faults often begin or end exactly at an origin time or an arrival.
type Second = Int where 0 <= it <= 5
type Delay = Int where 0 <= it <= 2

data ModelFault { site: Site, is_clock: Bool, start: Second, more_seconds: Delay? }
data Picks { p: Delay?, s: Delay? }
data ModelEvent { origin: Second, picks: [Picks; 5] }
data Limits { stations: Int, km: Int, gap: Int }
type ModelFaults = List<ModelFault> where it.size <= 5
type ModelEvents = List<ModelEvent> where it.size <= 4

fn ModelFault.end(self) -> Int? { @more_seconds.map(more => @start + 1 + more) }

fn is_down(faults: [ModelFault], site: Site, second: Int) -> Bool {
  faults.any(fault => fault.site == site and fault.start <= second < (fault.end() else 60))
}

fn ModelEvent.waves(self, site: Site) -> List<(Str, Int)> {
  var waves = List<(Str, Int)>()
  if @picks[Int(site)].p is some(delay) { waves.push(("P", @origin + delay)) }
  if @picks[Int(site)].s is some(delay) { waves.push(("S", @origin + delay)) }
  waves
}

fn counts(faults: [ModelFault], event: ModelEvent, site: Site) -> Bool {
  event.waves(site).any(((_, arrival)) => {
    for second in event.origin..=arrival {
      if is_down(faults, site, second) { return false }
    }

    true
  })
}

fn is_broken(faults: [ModelFault], event: ModelEvent, site: Site) -> Bool {
  if event.waves(site).is_empty() { return is_down(faults, site, event.origin) }
  not counts(faults, event, site)
}

fn qualifies(sites: [Site], limits: Limits) -> Bool {
  has_neighbor = sites.all(from => {
    limits.gap == 360 or sites.any(to => 0 < (to.azimuth - from.azimuth + 360) % 360 <= limits.gap)
  })

  sites.size >= limits.stations
    and sites.any(site => site.meters <= limits.km * 1000)
    and has_neighbor
}

data EventId { id: Int }
data Rescues { station: Text, rescued_event_ids: List<Int> }
data Outcome is json.Json { events: List<EventId>, repairs: List<Rescues> }

// The events are in order of time, and their ids count from 1.
fn model_outcome(faults: [ModelFault], catalog: [ModelEvent], limits: Limits) -> Outcome {
  var outcome = Outcome { events: [], repairs: [] }
  for at, event in catalog {
    if qualifies(Site.all.filter(site => counts(faults, event, site)), limits) {
      outcome.events.push(EventId { id: at + 1 })
    }
  }

  for mended in Site.all {
    if not catalog.any(event => is_broken(faults, event, mended)) { continue }
    var rescues = Rescues { station: mended.code, rescued_event_ids: [] }
    for at, event in catalog {
      if outcome.events.has(EventId { id: at + 1 }) or not is_broken(faults, event, mended) {
        continue
      }

      if qualifies(Site.all.filter(site => site == mended or counts(faults, event, site)), limits) {
        rescues.rescued_event_ids.push(at + 1)
      }
    }

    outcome.repairs.push(rescues)
  }

  outcome.repairs.sort_by(rescues => -rescues.rescued_event_ids.size)
  outcome
}

fn time_at(second: Int) -> Text { "2025-01-04T00:00:{second.zero_pad(2)}Z" }

fn enter_world(faults: [ModelFault], catalog: [ModelEvent]) {
  for site in Site.all {
    _ = scenes.add_station(site.code, site.latitude, site.longitude)
  }

  for event in catalog {
    id = enter_event(time_at(event.origin), 0.0, 40.0)
    for site in Site.all {
      for (phase, second) in event.waves(site) {
        expect enter_arrivals(id, [(site.code, phase, time_at(second))]).status() == 204
      }
    }
  }

  for fault in faults {
    kind = if fault.is_clock { "clock" } else { "outage" }
    id = scenes.log_fault(fault.site.code, kind, time_at(fault.start))
    if fault.end() is some(end) {
      expect admin()
          .patch("/faults/{id}", json.object().text("ends_at", time_at(end)).finish())
          .status()
        == 200
    }
  }
}

test "the server agrees with the model" (faults: ModelFaults, generated: ModelEvents) {
  set_time_limit(2m)
  catalog = generated.sorted_by(event => event.origin)
  with_server(() => {
    enter_world(faults, catalog)
    for stations in [1, 3, 4] {
      for km in [12, 56] {
        for gap in [90, 180, 360] {
          reply = admin()
            .get("/selection?min_stations={stations}&max_nearest_km={km}&max_gap_degrees={gap}")
          expect json.decode<Outcome>(reply.body)
            == model_outcome(faults, catalog, Limits { stations, km, gap })
        }
      }
    }
  })
}
