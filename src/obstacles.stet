// Finds the stretches that no plan could ever finish, so that nobody begins them.
import ./jobs { Job, is_rolled_in_time }
import ./road { Km, Road }

pub type Obstacle = only_way_out(village: Size) | too_long

pub fn obstacle(road: Road, index: Size) -> Obstacle? {
  stretch = road.stretches[index]
  trapped = road.villages.find_where(
    village => road.junctions.all(junction => stretch.lies_between(village.km, junction.km))
  )
  if trapped is some(village) and not stretch.has_diversion { return :only_way_out(village) }
  if not is_in_reach(road, index, stretch.from_km) { return :too_long }
  none
}

// Returns whether a roller at `km` is near enough for a stretch to be watered first thing in the
// day.
pub fn is_in_reach(road: Road, index: Size, km: Km) -> Bool {
  on_the_spot = Job.water(index, 0).duration(road, road.stretches[index].from_km)
  morning = road.hours.next_morning(Moment.epoch())
  is_rolled_in_time(road, index, km, road.pace.reply_time() + on_the_spot, morning)
}

pub fn Obstacle.advice(self, road: Road) -> Text {
  match self {
    :only_way_out(village) =>
      "it's the only way out of {road.villages[village].name}, so it needs a diversion"
    :too_long => "it's too long to water and roll in time, so it needs splitting"
  }
}
