// How far away a station can hear an earthquake of each size. It's a technician's estimate.
import json { Json }
import server/row_ids
import ./globe { Kilometers, Meters }

// This holds every earthquake on record.
pub type Magnitude = F64 where -10.0 <= it <= 10.0

type MaxKm = Kilometers where 0 <= it <= 20_100

// An event of at least this magnitude is heard this far away.
pub data Step { magnitude: Magnitude, max_km: MaxKm }

fn read_km(text: Str) -> MaxKm? { MaxKm.of(try Kilometers.read(text)) }

// The library would also take a Decimal in quotes, which no other number in a body may be.
pub data StepAsJson is Json { magnitude: Magnitude, max_km: json.Number }

// A step is part of its position's row, so a reply needs no id for its digits.
pub StepAsJson is row_ids.Searchable { skip max_km }

pub Step is StandIn {
  rejection = "must have a max_km from 0 to 20100, with at most three decimals"

  fn stand_in(self) -> StepAsJson {
    max_km = json.Number.of("{@max_km}") else panic("a Decimal prints as a number")
    StepAsJson { magnitude: @magnitude, max_km }
  }

  fn from_stand_in(take written: StepAsJson) -> Step? {
    Step { magnitude: written.magnitude, max_km: try read_km(written.max_km.source) }
  }
}

fn is_rising(steps: [Step]) -> Bool {
  every i in 1..steps.size {
    steps[i - 1].magnitude < steps[i].magnitude and steps[i - 1].max_km <= steps[i].max_km
  }
}

pub type Reach = List<Step>
  where 1 <= it.size <= 30 and is_rising(it),
    "must have 1 to 30 steps, whose magnitudes rise and whose distances never fall"

// A reach as a query gives it, such as 1:50,2:110.
pub data ShortForm { reach: Reach }

pub ShortForm is Shown {
  fn text(self) -> Text {
    @reach.map(step => "{step.magnitude}:{step.max_km}").join(",")
  }
}

pub ShortForm is FromText {
  misfit = "must be 1 to 30 steps such as 1:50,2:110, whose magnitudes rise from -10 to 10, and whose distances have at most three decimals, are from 0 to 20100 and never fall"

  fn read(text: Str) -> ShortForm? {
    var steps = List<Step>()
    for step in text.split(',') { steps.push(try read_step(step)) }
    ShortForm { reach: try Reach.of(steps) }
  }
}

fn read_step(text: Str) -> Step? {
  (magnitude, max_km) = text.cut(':')
  Step { magnitude: try Magnitude.of(try magnitude.to_float()), max_km: try read_km(try max_km) }
}

pub type Hearing = unknown | in_reach | out_of_reach
pub Hearing is Json

pub fn hearing(reach: Reach?, magnitude: Magnitude?, distance: Meters) -> Hearing {
  claim (result is :unknown) == (reach is none or magnitude is none)

  // It goes by the last step whose magnitude is at most the event's.
  claim if reach is some(steps) and magnitude is some(size) {
    (result is :in_reach) == any at in 0..steps.size {
      steps[at].magnitude <= size
        and (every later in at + 1..steps.size { steps[later].magnitude > size })
        and distance <= steps[at].max_km.units
    }
  }

  steps = reach else return :unknown
  size = magnitude else return :unknown
  step = steps.last_where(each => each.magnitude <= size) else return :out_of_reach
  if distance <= step.max_km.units { :in_reach } else { :out_of_reach }
}

pub proof fn a_larger_or_nearer_event_is_heard_too(
  reach: Reach,
  small: Magnitude,
  far: Meters,
  large: Magnitude,
  near: Meters,
) {
  require small <= large and near <= far and hearing(reach, small, far) is :in_reach
  claim hearing(reach, large, near) is :in_reach

  distances_never_fall(reach)
}

proof fn distances_never_fall(steps: [Step]) {
  require every i in 1..steps.size { steps[i - 1].max_km <= steps[i].max_km }
  claim every j in 0..steps.size {
    every i in 0..j { steps[i].max_km <= steps[j].max_km }
  }

  if steps.size > 0 { distances_never_fall(steps[..steps.size - 1]) }
}
