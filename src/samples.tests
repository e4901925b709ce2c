// Roads and times that several test files share.
import ./road { Road }

pub const kimana_file: [u8] = embed "../examples/kimana.json"

pub fn kimana() -> Road {
  road.parse(kimana_file) catch e { panic("the example is valid: {e}") }
}

// The crews of the example, by their positions.
pub const g1 = 0
pub const g2 = 1
pub const t1 = 2
pub const t2 = 3
pub const t3 = 4
pub const w1 = 5
pub const r1 = 6
pub const r2 = 7

// 08:00 in Kenya on 1 March 2027.
pub const morning = Moment.from_seconds(1_803_877_200)
