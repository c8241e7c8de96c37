import ./compass { Azimuth }
import ./globe { Path }
import ./network { Standing }
import ./scenes { event_with_id }

const requirements = Requirements {
  min_stations: 3,
  max_nearest_meters: 9000,
  max_gap_degrees: 180,
  min_s_stations: 0,
}

fn event(
  event_id: Int,
  stations: [(Str, Azimuth, Standing)],
  hearing: Hearing = :unknown,
  has_arrival: Bool = false,
) -> Observation {
  sightings = stations.map(((station, azimuth, standing)) => {
    path = Path { meters: 9000, azimuth }
    Sighting {
      station,
      path,
      standing,
      hearing,
      has_arrival: standing is :counted or has_arrival,
      s_waves: :absent,
    }
  })

  Observation(event_with_id(event_id), sightings, Set())
}

fn ranked(observations: [Observation]) -> Text {
  var tally = Tally()
  for observation in observations { tally.add(observation, requirements) }
  tally.ranking().map(repair => "{repair.station}{repair.credit.rescued_event_ids}").join(" ")
}

test "a station rescues an event only if it closes the gap" {
  near_miss = event(1, [
    ("N", 0, :counted),
    ("E", 90, :counted),
    ("NE", 45, :outage),
    ("SW", 225, :clock_fault),
  ])
  expect ranked([near_miss]) == "SW[1] NE[]"
}

test "a working station that heard nothing has nothing to repair" {
  expect ranked([event(1, [("N", 0, :counted), ("E", 90, :counted), ("SW", 225, :silent)])]) == ""
}

test "an event that's usable already, or that needs two repairs, is credited to nobody" {
  usable =
    event(1, [("N", 0, :counted), ("E", 90, :counted), ("S", 180, :counted), ("W", 270, :outage)])
  far_miss = event(2, [("N", 0, :counted), ("E", 90, :outage), ("SW", 225, :outage)])
  expect ranked([usable, far_miss]) == "E[] SW[] W[]"
}

test "the most rescues come first, and ties go by code" {
  either =
    event(1, [("N", 0, :counted), ("E", 90, :counted), ("W", 270, :outage), ("S", 180, :outage)])
  only_west =
    event(2, [("N", 0, :counted), ("E", 90, :counted), ("W", 270, :outage), ("S", 180, :silent)])
  expect ranked([either]) == "S[1] W[1]"
  expect ranked([either, only_west]) == "W[1, 2] S[1]"
}

fn credit_for(hearing: Hearing, has_arrival: Bool, azimuth: Azimuth = 225) -> Credit {
  stations: List<(Str, Azimuth, Standing)> = [
    ("N", 0, :counted),
    ("E", 90, :counted),
    ("X", azimuth, each(Standing.outage, Standing.clock_fault)),
  ]
  var tally = Tally()
  tally.add(event(1, stations, hearing, has_arrival), requirements)
  tally.ranking()[0].credit
}

test "a station with no arrival goes by its hearing" {
  expect credit_for(:in_reach, false) == Credit { rescued_event_ids: [1] }
  expect credit_for(:unknown, false) == Credit { rescued_event_ids: [1], assumed_count: 1 }
  expect credit_for(:out_of_reach, false) == Credit { out_of_reach_count: 1 }
}

test "an arrival earns the credit whatever the hearing, and whichever the fault" {
  expect credit_for(each(Hearing.all), true) == Credit { rescued_event_ids: [1] }
}

test "an event that the station wouldn't have rescued is in neither count" {
  expect credit_for(each(Hearing.all), each(false, true), azimuth: 45) == Credit {}
}
