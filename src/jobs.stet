// What a crew can be told to do, and the stages that the jobs take a stretch through.
import json { Json }
import ./road { Km, Machine, Road }

// Every job is one journey and one piece of work, so a crew's reply also says where the crew is.
pub type Job =
  | shape(stretch: Size)
  | load(pit: Size)
  | tip(stretch: Size)
  | stockpile
  | spread(stretch: Size)

pub type Stage =
  | untouched
  | shaping
  | shaped  // level and open, with whatever gravel has been spread so far
  | heaped  // from the order for a first load until the grader has spread them all

pub data Order { number: Int, job: Job, to: Km, due: Moment }

pub Stage is Json
pub Order is Json

pub fn Job.machine(self) -> Machine {
  match self {
    :shape(_) | :spread(_) => :grader
    :load(_) | :tip(_) | :stockpile => :tipper
  }
}

// Returns the stretch that this job works on.
pub fn Job.stretch(self) -> Size? {
  match self {
    :shape(stretch) | :tip(stretch) | :spread(stretch) => stretch
    :load(_) | :stockpile => none
  }
}

// Returns where a crew at `from` has to go. It also waits there afterward.
pub fn Job.destination(self, road: Road, from: Km) -> Km {
  match self {
    :shape(stretch) | :tip(stretch) | :spread(stretch) => road.stretches[stretch].nearest_end(from)
    :load(pit) => road.pits[pit].km
    :stockpile => from
  }
}

// Returns how long a crew at `from` should take, with the journey.
pub fn Job.duration(self, road: Road, from: Km) -> Duration {
  pace = road.pace
  work = match self {
    :shape(stretch) => road.stretches[stretch].time_at(pace.shape_minutes_per_km)
    :load(_) => 1m * pace.load_minutes
    :tip(_) | :stockpile => 1m * pace.tip_minutes
    :spread(stretch) => road.stretches[stretch].time_at(pace.spread_minutes_per_km)
  }

  pace.travel_time(@machine(), from, @destination(road, from)) + work
}

pub fn Stage.is_under_work(self) -> Bool {
  match self {
    :untouched | :shaped => false
    :shaping | :heaped => true
  }
}
