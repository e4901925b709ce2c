// Reads the texts that crews and the supervisor send. A text is only acted on if all of it is
// understood, since "done 4 except the culvert" doesn't mean done.
import unicode
import ./road { Thousandths }

// What a crew says about itself, or the supervisor says for it.
pub type Report =
  | done(order: Int)
  | pit_empty(order: Int)
  | down
  | ready(km: Thousandths, is_full: Bool?)

pub const max_count = 100_000
pub type Count = Int where 0 <= it <= max_count

pub type Reply =
  | report(call_sign: Text?, Report)
  | rain
  | dry
  | status
  | finish
  | resume
  | gravel(loads: Count?, pit: Text)  // `loads` is none if it's missing or bad

pub fn parse(text: Str) -> Reply? {
  if parse_gravel(unicode.words(text)) is some(reply) { return reply }

  capitals = text.trim().trim_suffix(".").upper_ascii()
  words =
    capitals.words().map(word => word.trim_chars(punctuation)).filter(word => not word.is_empty())
  match words {
    ["RAIN"] => :rain
    ["DRY"] => :dry
    ["STATUS"] => :status
    ["FINISH"] => :finish
    ["RESUME"] => :resume
    else => {
      if parse_report(words) is some(report) { return :report(none, report) }
      call_sign = try words.first()
      if not road.is_call_sign(call_sign) { return none }
      :report(call_sign, try parse_report(words[1..]))
    }
  }
}

// A full stop isn't here, or ".5" would be read as 5. Nor is a question mark, as "DONE 4?" only
// asks.
const punctuation = ascii_set("#!:()")

fn parse_report(words: [Str]) -> Report? {
  match words {
    ["DONE", number] => :done(try number.to_int())
    ["EMPTY", number] => :pit_empty(try number.to_int())
    ["DOWN"] => :down
    ["READY", "KM", ..] => parse_ready(words[2..])
    ["READY", ..] => parse_ready(words[1..])
    else => none
  }
}

fn parse_ready(words: [Str]) -> Report? {
  km = try Thousandths.read(try words.first())
  match words[1..] {
    [] => :ready(km, none)
    ["FULL"] => :ready(km, true)
    ["EMPTY"] => :ready(km, false)
    else => none
  }
}

// A pit's name may have marks in it, so it's left as it was typed.
fn parse_gravel(words: [Str]) -> Reply? {
  if (try words.first()).trim_chars(punctuation).upper_ascii() != "GRAVEL" { return none }

  count = words.get(1) else return :gravel(none, "")
  :gravel(parse_count(count), words[2..].join(" "))
}

// Commas can only mark thousands, since "2,5" may mean two and a half.
fn parse_count(word: Str) -> Count? {
  count = try Count.of(try word.replace(",", "").parse_digits(10))
  if word.contains(",") and word != count.with_commas() { none } else { count }
}
