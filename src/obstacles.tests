import ./samples { kimana, lunch_hours }

test "on a dead-end road, work between a village and the junction needs a diversion or half_width" {
  var road = kimana()
  road.junctions.truncate(1)
  expect obstacle(road, 1) == :only_way_out(0) and obstacle(road, 5) == :only_way_out(1)
  expect obstacle(road, 2) is none and obstacle(road, 6) is none
  road.stretches[1].half_width = true
  expect obstacle(road, 1) is none
}

test "a stretch that would dry under the roller, or outlast the day, is too long" {
  var road = kimana()
  road.pace.drying_minutes = 90
  expect obstacle(road, 0) is none
  if each(false, true) { road.pace.drying_minutes = 89 } else { road.hours.end = 9 }
  expect obstacle(road, 0) == :too_long
}

test "a stretch is too long if it would have to be ordered on the very stroke of the morning" {
  var road = kimana()
  road.hours.end = 9
  road.pace.reply_minutes = 10
  expect obstacle(road, 0) == :too_long
  road.pace.water_minutes_per_km = 58
  expect obstacle(road, 0) is none
}

// The watering and the rolling take 135 minutes, and the last 90 are in the drying time.
test "a stretch is too long if it fits neither before lunch, after it nor around it" {
  (start, end, drying_minutes, fits) = each(
    (10, 12, 120, true),
    (8, 12, 120, true),
    (9, 12, 149, false),
    (9, 12, 150, true),
    (9, 11, 150, true),
    (8, 10, 480, false),
  )

  var road = Road { ..kimana(), hours: lunch_hours(start, start + 1) }
  road.hours.end = end
  road.pace.drying_minutes = drying_minutes
  expect obstacle(road, 0) == if fits { none } else { :too_long }
}
