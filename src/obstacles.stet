// Finds the stretches that no plan could ever finish, so that nobody begins them.
import ./jobs { Job, is_rolled_in_time }
import ./road { Km, Road }

pub type Obstacle = only_way_out(village: Size) | too_long

pub fn obstacle(road: Road, index: Size) -> Obstacle? {
  stretch = road.stretches[index]
  trapped = road.villages.find_where(
    village => road.junctions.all(junction => stretch.lies_between(village.km, junction.km))
  )
  if trapped is some(village) and stretch.closes_for_work() { return :only_way_out(village) }
  if not is_in_reach(road, index, stretch.from_km, stretch.from_km) { return :too_long }
  none
}

// Returns whether a full bowser and a roller are near enough for a stretch to be watered first
// thing in the day, or after lunch. A real run gives no order on the very stroke, so that's a
// minute in.
pub fn is_in_reach(road: Road, index: Size, bowser_km: Km, roller_km: Km) -> Bool {
  watering_time = Job.water(index, 0).time_allowed(road, bowser_km)
  road.hours.at_either_start(
    Moment.epoch(),
    start => is_rolled_in_time(road, index, roller_km, watering_time, start + 1m),
  )
}

pub fn Obstacle.advice(self, road: Road) -> Text {
  match self {
    :only_way_out(village) => "it's the only way out of {road.villages[village].name}, so it needs a diversion or half_width"
    :too_long => "it's too long to water and roll in time, so it needs splitting"
  }
}
