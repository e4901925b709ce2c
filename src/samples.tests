// Roads and times that several test files share.
import ./road { Road }

pub const kimana_file: [u8] = embed "../examples/kimana.json"

pub fn kimana() -> Road {
  road.parse(kimana_file) catch e { panic("the example is valid: {e}") }
}
