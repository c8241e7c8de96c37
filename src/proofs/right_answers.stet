// The rules that follow from `Answer.is_right_for`, however an answer was worked out.
part of survey

pub proof fn tightening_never_adds_an_event(
  catalog: [Observation],
  loose: Requirements,
  loose_answer: Answer,
  tight: Requirements,
  tight_answer: Answer,
) {
  require tight.min_stations >= loose.min_stations
  require tight.max_nearest_meters <= loose.max_nearest_meters
  require tight.max_gap_degrees <= loose.max_gap_degrees
  require tight.min_s_stations >= loose.min_s_stations
  require loose_answer.is_right_for(catalog, loose) and tight_answer.is_right_for(catalog, tight)

  claim every kept in tight_answer.events {
    any selected in loose_answer.events { identical(selected.event.value, kept.event.value) }
  }
}

// A technician is never sent out for an event that the station couldn't have heard.
pub proof fn no_credit_beyond_reach(
  catalog: [Observation],
  requirements: Requirements,
  answer: Answer,
) {
  require answer.is_right_for(catalog, requirements)

  claim every repair in answer.repairs {
    every id in repair.rescued_event_ids {
      any each in catalog {
        each.event.id == id and any seen in each.sightings {
          seen.station == repair.station and (seen.hearing != :out_of_reach or seen.has_arrival)
        }
      }
    }
  }
}

// ## What a reach can't change

spec fn differ_only_in_hearing(a: [Observation], b: [Observation]) -> Bool {
  a.size == b.size and every at in 0..a.size {
    identical(a[at].event, b[at].event)
      and network.differ_only_in_hearing(a[at].sightings, b[at].sightings)
  }
}

// `network.reaches_change_only_hearing` shows that this is all that other reaches could change.
pub proof fn hearing_never_changes_the_events(
  requirements: Requirements,
  catalog: [Observation],
  answer: Answer,
  other_catalog: [Observation],
  other_answer: Answer,
) {
  require differ_only_in_hearing(catalog, other_catalog)
  require answer.is_right_for(catalog, requirements)
  require other_answer.is_right_for(other_catalog, requirements)

  claim answer.events.size == other_answer.events.size
  claim every at in 0..answer.events.size {
    identical(answer.events[at].event.value, other_answer.events[at].event.value)
  }

  same_events_qualify(catalog, other_catalog, requirements)
}

// With no reaches, all hearing is unknown. Each credit is then either kept or counted as taken.
pub proof fn reaches_only_move_credit(
  requirements: Requirements,
  catalog: [Observation],
  answer: Answer,
  plain_catalog: [Observation],
  plain_answer: Answer,
) {
  require differ_only_in_hearing(catalog, plain_catalog)
  require every each in plain_catalog {
    every seen in each.sightings { seen.hearing is :unknown }
  }

  require answer.is_right_for(catalog, requirements)
  require plain_answer.is_right_for(plain_catalog, requirements)

  claim every repair in answer.repairs {
    every plain in plain_answer.repairs {
      if plain.station == repair.station {
        repair.rescued_count + repair.out_of_reach_count == plain.rescued_count
      }
    }
  } by {
    credits_add_up(repair.station, catalog, plain_catalog, requirements)
  }
}

proof fn same_events_qualify(a: [Observation], b: [Observation], requirements: Requirements) {
  require differ_only_in_hearing(a, b)
  claim differ_only_in_hearing(qualifying(a, requirements), qualifying(b, requirements))

  if a.size > 0 {
    end = a.size - 1
    same_events_qualify(a[..end], b[..end], requirements)
    selection.same_paths_count(a[end].sightings, b[end].sightings)
  }
}

proof fn credits_add_up(
  code: Text,
  catalog: [Observation],
  plain: [Observation],
  requirements: Requirements,
) {
  require differ_only_in_hearing(catalog, plain)
  require every each in plain {
    every seen in each.sightings { seen.hearing is :unknown }
  }

  claim rescued_by(code, catalog, requirements).size
      + count_going_by(:out_of_reach, code, catalog, requirements)
    == rescued_by(code, plain, requirements).size

  if catalog.size > 0 {
    end = catalog.size - 1
    credits_add_up(code, catalog[..end], plain[..end], requirements)
    repairs.same_rescuers(code, catalog[end], plain[end], requirements)
  }
}
