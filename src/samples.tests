// Roads and times that several test files share.
import ./road { Crew, Hours, Km, Loads, Lunch, Machine, Pace, Pit, Place, Road, Stretch, UtcOffset }

pub const kimana_file: [u8] = embed "../examples/kimana.json"

pub fn kimana() -> Road {
  road.parse(kimana_file) catch e { panic("the example is valid: {e}") }
}

// The crews of the example, by their positions.
pub const g1 = 0
pub const g2 = 1
pub const t1 = 2
pub const t2 = 3
pub const t3 = 4
pub const w1 = 5
pub const r1 = 6
pub const r2 = 7

// 08:00 in Kenya on 1 March 2027.
pub const morning = Moment.from_seconds(1_803_877_200)

pub const one_o_clock = morning + 5h

pub fn lunch_hours(start: Int = 13, end: Int = 14) -> Hours {
  Hours { lunch: Lunch { start, end } }
}

// Returns a road with G1, so many tippers, W1 and R1, and everything but its stretches at km 0.
pub fn yard_road(take stretches: List<Stretch>, in_pit: Loads = 9, tippers: Size = 1) -> Road {
  var crews = List<Crew>()
  for (letter, machine, count) in [
    ("G", Machine.grader, 1),
    ("T", Machine.tipper, tippers),
    ("W", :bowser, 1),
    ("R", :roller, 1),
  ] {
    for n in 1..=count {
      crews.push(Crew { name: "{letter}{n}", machine, phone: "+25471{crews.size}", km: 0 })
    }
  }

  Road {
    name: "Short road",
    supervisor: "+254700",
    stretches,
    junctions: [Place { name: "Town", km: 0 }],
    pits: [Pit { name: "Pit", km: 0, loads: in_pit }],
    water_points: [Place { name: "Dam", km: 0 }],
    crews,
  }
}

// ## Generated roads

pub type Few = Int where 0 <= it <= 3
pub type Peg = Int where 0 <= it <= 6  // Pegs are half a kilometer apart.
pub data Piece { extra_loads: Few, has_diversion: Bool }

// Every list gets one more item, so that no road lacks something that it must have.
pub data Sketch {
  pieces: List<Piece>,
  junctions: (Peg, List<Peg>),
  villages: List<Peg>,
  pits: ((Peg, u8), List<(Peg, Few)>),
  water_points: (Peg, List<Peg>),
  starts: [Peg; 4],
  more_crews: List<(Machine, Peg)>,
  dries_fast: Bool,
}

fn km_of(peg: Peg) -> Km { Km.units(peg * 500) }

fn places(first: Peg?, rest: [Peg]) -> List<Place> {
  var pegs = copy rest.first_items(2)
  if first is some(peg) { pegs.push(peg) }
  pegs.map(peg => Place { name: "P{peg}", km: km_of(peg) })
}

pub fn Sketch.road(self) -> Road {
  var stretches = List<Stretch>(), crews = List<Crew>()
  for i, piece in copy @pieces.first_items(5) + [Piece { extra_loads: 1, has_diversion: false }] {
    (loads, has_diversion) = (1 + piece.extra_loads, piece.has_diversion)
    stretches.push(Stretch { from_km: km_of(i), to_km: km_of(i + 1), loads, has_diversion })
  }

  one_of_each = Machine.all.map(machine => (machine, @starts[Int(machine)]))
  for i, (machine, peg) in one_of_each + copy @more_crews.first_items(5) {
    crews.push(Crew { name: "C{i}", machine, phone: "+25471{i}", km: km_of(peg) })
  }

  var pits: List<Pit> = [Pit { name: "Pit0", km: km_of(@pits.0.0), loads: 30 - @pits.0.1 % 31 }]
  for i, (peg, loads) in @pits.1.first_items(2) {
    pits.push(Pit { name: "Pit{i + 1}", km: km_of(peg), loads })
  }

  Road {
    name: "Sketch",
    supervisor: "+254700",
    stretches,
    junctions: places(@junctions.0, @junctions.1),
    villages: places(none, @villages),
    pits,
    water_points: places(@water_points.0, @water_points.1),
    crews,
    pace: Pace { drying_minutes: if @dries_fast { 95 } else { 120 } },
  }
}

// Makes the chosen stretches half-width, with a second load or no diversion where that's needed.
pub fn halved(take road: Road, are_chosen: [Bool]) -> Road {
  for i, edit stretch in road.stretches {
    if are_chosen[i] {
      stretch = Stretch {
        ..stretch,
        loads: max(stretch.loads, 2),
        has_diversion: false,
        half_width: true,
      }
    }
  }

  road
}

// The lengths, beyond an hour each, of the morning, lunch and the afternoon.
pub data Day { start: Peg, morning: Peg, lunch: Few, afternoon: Few }

pub fn Day.hours(self, utc_offset: UtcOffset = 3) -> Hours {
  start = @start + 1 + @morning
  lunch = Lunch { start, end: start + 1 + @lunch }
  Hours { start: @start, end: lunch.end + 1 + @afternoon, utc_offset, lunch }
}

// Says whether a moment is in lunch, with none of the program's arithmetic.
pub fn is_eating(hours: Hours, at: Moment) -> Bool {
  hours.lunch is some(lunch) and lunch.start <= hour_of(hours, at) < lunch.end
}

pub fn hour_of(hours: Hours, at: Moment) -> Int { (at.seconds() / 3600 + hours.utc_offset) % 24 }
