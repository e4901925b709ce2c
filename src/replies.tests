test "replies are read in any case, with stray spaces and marks" {
  expect parse(" Done  #12.\n") == :report(none, :done(12))
  expect parse("empty 3") == :report(none, :pit_empty(3))
  expect parse("t1: down!") == :report("T1", :down)
  expect parse("ready km 2.5 full") == :report(none, :ready(2.5, true))
  expect parse("W1 READY 0") == :report("W1", :ready(0, none))
  expect parse("ready -1") == :report(none, :ready(-1, none))
  expect parse("Rain") == :rain and parse("dry") == :dry
  expect parse("status") == :status and parse("FINISH") == :finish and parse("Resume.") == :resume
}

test "a text that says more or less than a reply isn't guessed at" {
  text = each(
    "",
    "done",
    "not done 4",
    "done 4 except the culvert",
    "done 4?",
    "rain stopped",
    "slow down",
    "ready",
    "ready 2,5",
    "ready 2.5 half",
    "done 99999999999999999999",
  )
  expect parse(text) is none
}

test "any text is read or refused" (text: Text) { _ = parse(text) }
