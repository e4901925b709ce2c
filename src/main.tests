// These tests run the real main on a simulated machine.
import json { Json }
import tasks
import web
import server/scenarios {
  Behavior, power_loss, set_disk_fault, set_peer_behavior, CommandResult, FakeResponse, HostProcess,
  PeerRequest, Peers, peer_address, read_file, run_command, set_peer, start_command, wait,
  write_file,
}
import ./field { Field, Luck }
import ./samples { kimana, kimana_file, lunch_hours, yard_road }

with scenarios

fn with_tool(scene: fn()) {
  scenarios.run(
    main,
    autostart: false,
    files: [("road.json", kimana_file), ("bad.json", "[]")],
    scene,
  )
}

test "check sums up a good road file, and refuses a bad one" {
  with_tool(() => {
    expect run_command("check road.json")
      == CommandResult { stdout: "Kimana-Isinet road needs 48 loads, and its pits hold 55.\n" }
    expect run_command("check x")
      == CommandResult { exit_code: 2, stderr: "gravel: \"x\": no such file or folder\n" }
    expect run_command("check bad.json").stderr.starts_with("gravel: bad road file: ")
  })
}

test "check names the stretches that can't be done" {
  with_tool(() => {
    write_file("road.json", kimana_file.replace(`"Isinet", "km": 4`, `"Isinet", "km": 2.5`))
    result = run_command("check road.json")
    expect result.exit_code == 1
    expect result.stdout.lines()[1..] == [
      "S6 (km 2.5-3) will be left: it's the only way out of Oloile, so it needs a diversion or half_width.",
    ]
  })
}

test "check refuses two pits of one name" {
  with_tool(() => {
    write_file("road.json", kimana_file.replace("River pit", "HILL  PIT"))
    expect run_command("check road.json") == CommandResult {
      exit_code: 2,
      stderr: "gravel: bad road file: two pits are called HILL  PIT\n",
    }

    write_file("road.json", kimana_file.replace("River pit", "Hill pit 2"))
    expect run_command("check road.json").exit_code == 0
  })
}

test "check says when the pits hold too little" {
  with_tool(() => {
    var plan = yard_road(
      [
        road.Stretch { from_km: 0, to_km: 0.5, loads: 700 },
        road.Stretch { from_km: 0.5, to_km: 1, loads: 501 },
      ],
      1000,
    )
    plan.pits.push(road.Pit { name: "River pit", km: 1, loads: 200 })
    write_file("road.json", json.encode(plan))
    expect run_command("check road.json") == CommandResult {
      exit_code: 1,
      stdout: "Short road needs 1,201 loads, and its pits hold 1,200.\n",
    }
  })
}

// Writes a road file with these stretches, a junction at km 0 and one crew of each kind.
fn write_road(stretches: [Str], more: Str = "") {
  rest = `"name": "Short road", "supervisor": "+254700", "junctions": [{"name": "Town", "km": 0}], `
    + `"pits": [{"name": "Pit", "km": 0, "loads": 40}], "water_points": [{"name": "Dam", "km": 0}], `
    + `"crews": [{"name": "G1", "machine": "grader", "phone": "+254710", "km": 0}, `
    + `{"name": "T1", "machine": "tipper", "phone": "+254711", "km": 0}, `
    + `{"name": "W1", "machine": "bowser", "phone": "+254712", "km": 0}, `
    + `{"name": "R1", "machine": "roller", "phone": "+254713", "km": 0}]`
  write_file("road.json", "\{\"stretches\": [{stretches.join(", ")}], {rest}{more}\}")
}

// Returns 6 km of half-width stretches, each of which is a village's only way out.
fn dead_end_road() -> Road {
  place = road.Place { name: "Tarmac", km: 0 }
  var plan = Road { ..kimana(), name: "Dead-end road", junctions: [place] }
  plan.stretches = List.filled_by(24, i => road.Stretch {
    from_km: road.Km.units(250 * i),
    to_km: road.Km.units(250 * (i + 1)),
    loads: 26,
    half_width: true,
  })

  plan.villages = [
    road.Place { name: "Kwa Ndege", km: 2 },
    road.Place { name: "Mutitu", km: 4.5 },
    road.Place { name: "Kiumoni", km: 6 },
  ]
  plan.pits = [road.Pit { name: "Near pit", km: 1, loads: 700 }]
  plan.water_points = [road.Place { name: "the dam", km: 3 }]
  names: List<Text> = ["G1", "T1", "T2", "T3", "T4", "T5", "W1", "R1"]
  machines: List<road.Machine> = [:grader] + List.filled(5, :tipper) + [:bowser, :roller]
  plan.crews = List.filled_by(names.size, i => road.Crew {
    name: names[i],
    machine: machines[i],
    phone: "+25470010{i}",
    km: 0,
  })

  plan
}

test "a dead-end road of half-width stretches passes check, and is finished in a rehearsal" {
  set_time_limit(120s)
  with_tool(() => {
    write_file("road.json", json.encode(dead_end_road()))
    names = List.filled_by(24, i => "S{i + 1}").join(" ")
    expect run_command("check road.json") == CommandResult {
      stdout: "Dead-end road needs 624 loads, and its pits hold 700.\nHalf width: {names}.\n",
    }

    result = run_command("rehearse road.json")
    expect result.exit_code == 0
    expect result.stdout.contains("Dead-end road: 24 of 24 stretches finished\n")
  })
}

test "check refuses half_width with one load, or with a diversion" {
  with_tool(() => {
    (members, reason) = each(
      (`"loads": 1`, "needs at least two loads"),
      (`"loads": 6, "has_diversion": true`, "can't have both"),
    )
    write_road([`{"from_km": 0, "to_km": 0.5, "half_width": true, ` + members + "\}"])
    result = run_command("check road.json")
    expect result.exit_code == 2 and result.stdout.is_empty() and result.stderr.contains(reason)
  })
}

test "check lists the half-width stretches, and leaves only a way out that would close" {
  with_tool(() => {
    stretches: [Str] = [
      `{"from_km": 0, "to_km": 0.5, "loads": 7, "half_width": true}`,
      `{"from_km": 0.5, "to_km": 1, "loads": 6, "half_width": false}`,
      `{"from_km": 1, "to_km": 1.5, "loads": 2, "half_width": true, "has_diversion": false}`,
      `{"from_km": 1.5, "to_km": 2, "loads": 1, "has_diversion": true}`,
    ]
    summary = "Short road needs 16 loads, and its pits hold 40.\nHalf width: S1 S3.\n"
    write_road(stretches)
    expect run_command("check road.json") == CommandResult { stdout: summary }

    write_road(stretches, `, "villages": [{"name": "Mutitu", "km": 2}]`)
    expect run_command("check road.json") == CommandResult {
      exit_code: 1,
      stdout: summary
        + "S2 (km 0.5-1) will be left: it's the only way out of Mutitu, so it needs a diversion or half_width.\n",
    }
  })
}

test "check goes by one side to say whether a half-width stretch would dry under the roller" {
  with_tool(() => {
    write_road([
      `{"from_km": 0, "to_km": 1.5, "loads": 4, "half_width": true}`,
      `{"from_km": 1.5, "to_km": 3.001, "loads": 4, "half_width": true}`,
      `{"from_km": 4, "to_km": 4.75, "loads": 4}`,
      `{"from_km": 5, "to_km": 5.751, "loads": 4}`,
    ])
    result = run_command("check road.json")
    expect result.exit_code == 1
    expect result.stdout.lines() == [
      "Short road needs 16 loads, and its pits hold 40.",
      "Half width: S1 S2.",
      "S2 (km 1.5-3.001) will be left: it's too long to water and roll in time, so it needs splitting.",
      "S4 (km 5-5.751) will be left: it's too long to water and roll in time, so it needs splitting.",
    ]
  })
}

test "check goes by one side to say whether a half-width stretch would outlast the day" {
  with_tool(() => {
    write_road(
      [
        `{"from_km": 0, "to_km": 0.8, "loads": 3, "half_width": true}`,
        `{"from_km": 1, "to_km": 1.85, "loads": 3, "half_width": true}`,
      ],
      `, "hours": {"start": 7, "end": 9}`,
    )
    result = run_command("check road.json")
    expect result.exit_code == 1
    expect result.stdout.lines() == [
      "Short road needs 6 loads, and its pits hold 40.",
      "Half width: S1 S2.",
      "S2 (km 1-1.85) will be left: it's too long to water and roll in time, so it needs splitting.",
    ]
  })
}

const half_km = `{"from_km": 0, "to_km": 0.5, "loads": 2}`

test "check refuses a village inside a stretch, and says where to split it" {
  with_tool(() => {
    write_road([half_km], `, "villages": [{"name": "Mutitu", "km": 0.2}]`)
    expect run_command("check road.json") == CommandResult {
      exit_code: 2,
      stderr: "gravel: bad road file: Mutitu is inside S1 (km 0-0.5), so split it at km 0.2\n",
    }
  })
}

test "check gives the time of lunch" {
  with_tool(() => {
    (lunch, line) = each(
      (`{"start": 13, "end": 14}`, "Lunch: 13:00-14:00."),
      (`{"start": 14, "end": 16}`, "Lunch: 14:00-16:00."),
    )
    write_road([half_km], `, "hours": {"lunch": ` + lunch + "\}")
    expect run_command("check road.json")
      == CommandResult { stdout: "Short road needs 2 loads, and its pits hold 40.\n{line}\n" }
  })
}

test "check gives lunch after the half-width stretches, and before those that will be left" {
  with_tool(() => {
    write_road(
      [
        `{"from_km": 0, "to_km": 0.25, "loads": 3, "half_width": true}`,
        `{"from_km": 0.25, "to_km": 0.5, "loads": 2}`,
      ],
      `, "hours": {"start": 5, "end": 15, "utc_offset": 2, "lunch": {"start": 9, "end": 10}}`
        + `, "villages": [{"name": "Mutitu", "km": 0.5}]`,
    )
    result = run_command("check road.json")
    expect result.exit_code == 1
    expect result.stdout.lines() == [
      "Short road needs 5 loads, and its pits hold 40.",
      "Half width: S1.",
      "Lunch: 09:00-10:00.",
      "S2 (km 0.25-0.5) will be left: it's the only way out of Mutitu, so it needs a diversion or half_width.",
    ]
  })
}

test "check refuses a lunch that isn't inside the working day, or lacks a field" {
  with_tool(() => {
    outside = "lunch must fall inside the working day"
    (hours, reason) = each(
      (`{"lunch": {"start": 7, "end": 8}}`, outside),
      (`{"end": 14, "lunch": {"start": 13, "end": 14}}`, outside),
      (`{"lunch": {"start": 13, "end": 13}}`, outside),
      (`{"lunch": {"start": 14, "end": 13}}`, outside),
      (`{"lunch": {"start": -1, "end": 25}}`, outside),
      (`{"start": 17, "end": 7, "lunch": {"start": 13, "end": 14}}`, outside),
      (`{"start": 17, "end": 7}`, "the day must start before it ends"),
      (`{"lunch": {"start": 13}}`, "bad road file"),
      (`{"lunch": {"end": 14}}`, "bad road file"),
      (`{"lunch": {"start": 12.5, "end": 14}}`, "bad road file"),
    )
    write_road([half_km], `, "hours": ` + hours)
    result = run_command("check road.json")
    expect result.exit_code == 2 and result.stdout.is_empty() and result.stderr.contains(reason)
  })
}

test "a rehearsal shows the texts, and ends with the report" {
  with_tool(() => {
    result = run_command("rehearse road.json")
    expect result.exit_code == 0
    expect result.stdout.starts_with("2027-03-02 07:00 to G1: G1 order 1: Go from km 0 to km 1.5")
    expect result.stdout.contains("48 loads drawn: 48 spread, 0 stockpiled, 0 unaccounted for\n")
    expect result.stdout.ends_with("Nothing needs attention.\n")
  })
}

test "a rehearsal doesn't give up in the night on crews who have all answered" {
  with_tool(() => {
    write_file("road.json", json.encode(Road {
      ..kimana(),
      pace: road.Pace { give_up_minutes: 600 },
    }))

    result = run_command("rehearse road.json")
    expect result.exit_code == 0 and not result.stdout.contains("Nobody answers")
  })
}

test "a rehearsal with mishaps still finishes the road" {
  with_tool(() => {
    output = run_command("rehearse road.json --mishaps 15 --seed 3").stdout
    expect output.contains(": DOWN\n")
      and output.contains(": RAIN\n")
      and output.contains("Reminder")
    expect output.contains("Kimana-Isinet road: 8 of 8 stretches finished\n")
  })
}

test "a rehearsal's crews stop for lunch, and none is chased or wastes water for it" {
  set_time_limit(120s)
  with_tool(() => {
    (start, mishaps) = (each(9, 13), each(0, 15))
    hours = lunch_hours(start, start + 1)
    write_file("road.json", json.encode(Road { ..kimana(), hours }))
    output = run_command("rehearse road.json --mishaps {mishaps}").stdout
    expect output.contains("Kimana-Isinet road: 8 of 8 stretches finished\n")

    at_lunch = output.lines()
      .filter(line => line.words().get(1)?.starts_with("{start.zero_pad(2)}:") == true)
    if mishaps == 0 {
      expect at_lunch.is_empty()
      expect not output.contains("Reminder") and output.count(" water S") == 8
    } else {
      expect at_lunch.all(line => not line.contains("Reply DONE") and not line.contains(": DONE"))
    }
  })
}

// Each job was saved by an older build, and has its report beside it.
const saved_jobs = embed "../test/jobs/"

fn saved_file(name: Str) -> List<u8> {
  copy (saved_jobs.first_where(file => file.0 == name) else panic("test/jobs has {name}")).1
}

table SavedJob          | exit_code: Int {
  // The pits can't supply some of these jobs' begun stretches.
  found_empty           | 1
  never_loaded          | 1
  on_broken_tipper      | 1
  lost_beside_heaps     | 1

  // These are from before half_width, and from before lunch.
  only_way_out          | 1
  right_side_begun      | 1

  // These are from before waterings were settled and ruts remembered.
  watering_out          | 1
  heaped_in_rain        | 1
  two_tippers_down      | 1
  stockpiled_too_soon   | 1
  sent_home             | 1
  shaping_out           | 1

  // These are from after that.
  washed_out            | 1
  watering_settled      | 1
  stockpiling_at_home   | 1
  finished_after_gravel | 0
}

test "a job that an older build saved is reported" {
  with_tool(() => {
    job = each(SavedJob.all)
    write_file("job/job.json", saved_file("{job.name}.json"))
    expect run_command("report job") == CommandResult {
      exit_code: job.exit_code,
      stdout: saved_file("{job.name}.txt").utf8_lossy(),
    }
  })
}

test "a job whose ledger names a pit or a truck that isn't there is damaged" {
  with_tool(() => {
    (name, sound, damaged) = each(
      ("right_side_begun", `"aboard":[null,0,`, `"aboard":[null,256,`),
      ("lost_beside_heaps", `"pit":0`, `"pit":1`),
      ("lost_beside_heaps", `"truck":`, `"truck":9`),
    )
    write_file("job/job.json", saved_file("{name}.json").replace(sound, damaged))
    result = run_command("report job")
    expect result.exit_code == 2
      and result.stderr.starts_with("gravel: the job's file is damaged: ")
  })
}

test "an older build's job that's damaged is refused with just the place and the reason" {
  with_tool(() => {
    saved = saved_file("sent_home.json").replace(`"drying_minutes":120`, `"drying_minutes":0`)
    write_file("job/job.json", saved)
    reason = `"desk.works.road.pace.drying_minutes": must be 1 to 100000`
    expect run_command("report job")
      == CommandResult { exit_code: 2, stderr: "gravel: the job's file is damaged: {reason}\n" }
  })
}

// The supervisor sends these texts, and the inbox is read after each. They come at 14:00 UTC.
table Sequel      | job: Str              | texts: Str                         | last_order: Str {
  late_watering   | "watering_out"        | "W1 DONE 6"                        | "roll S1 (km 0-0.2) by 10:43"
  gravel_is_on    | "heaped_in_rain"      | "DRY"                              | "T1 order 5: At km 0, load"
  both_are_full   | "two_tippers_down"    | "T1 READY 0 FULL,T2 READY 0 FULL"  | "G1 order 12: At km 0.5, shape S1"
  one_is_empty    | "two_tippers_down"    | "T1 READY 0 FULL,T2 READY 0 EMPTY" | "T1 order 12: At km 0, stockpile"
  more_gravel     | "sent_home"           | "GRAVEL 2 Pit"                     | "T1 order 2: At km 0, load"
  ruts_are_shaped | "washed_out"          | "G1 READY 0"                       | "G1 order 5: At km 0, shape S1"
  settled_end     | "watering_settled"    | "W1 DONE 6"                        | "roll S1 (km 0-0.2, left side facing km 0.2) by 10:01"
  still_at_home   | "stockpiling_at_home" | "GRAVEL 3 Pit"                     | "G1 order 12: Go from km 1 to km 0.2 and shape S1"
}

test "a job that an older build saved carries on" {
  sequel = each(Sequel.all)
  var desk = json.decode_saved<Progress>(saved_file("{sequel.job}.json")).desk
  plan = copy desk.works.road
  now = Moment.from_seconds(1_799_503_200)
  desk.revise(plan, now)
  for text in sequel.texts.split(',') {
    desk.hear(plan.supervisor, text, now)
    desk.direct(now)
  }

  sent = desk.outbox.waiting
  expect sent.last_where(text => text.order is not none)?.text.contains(sequel.last_order) == true
  expect sent.any(text => text.text.starts_with("Work has started again"))
    == (sequel is :more_gravel | :still_at_home)
}

// ## Real jobs, against a fake gateway with the model of the road behind it

const scene_start = Moment.from_seconds(1_803_891_600)

// Two short stretches of the example, where the day starts as the scene does.
fn short_road() -> Road {
  var plan = kimana()
  plan.stretches = [
    road.Stretch { from_km: 0, to_km: 0.1, loads: 2 },
    road.Stretch { from_km: 0.1, to_km: 0.2, loads: 1 },
  ]
  plan.hours.utc_offset = -2
  plan
}

data Message is Json { id: Int, from: Text, text: Text, date: Moment }
data Sent { to: Text, text: Text }

shared type Telco {
  site: Field = Field.new(short_road(), scene_start),
  is_inbox_down: Bool = false,
  stalled_phone: Text? = none,
  sent: List<Sent> = [],
  garbled: Map<Int, Text> = Map(),  // by id, the members that a message is shown with
}

Telco is Peers {
  fn respond(edit self, request: PeerRequest) -> FakeResponse {
    if request.header("apikey") != "placeholder-key" { return FakeResponse { status: 401 } }
    match request.route {
      ["GET", "version1", "messaging"] => @show_inbox(request)
      ["POST", "version1", "messaging"] => @take_text(request)
      else => FakeResponse { status: 404 }
    }
  }
}

with Peers = Telco {}

fn gateway_reply(data: Str) -> FakeResponse {
  FakeResponse { body: "\{\"SMSMessageData\": \{{data}\}\}" }
}

// The inbox comes three texts at a time.
fn Telco.show_inbox(edit self, request: PeerRequest) -> FakeResponse {
  if @is_inbox_down { return FakeResponse { status: 503 } }

  @site.advance(request.at)
  last_id = request.query.get("lastReceivedId")?.to_int() else return FakeResponse { status: 400 }
  var page = List<Text>()
  for i, sms in @site.inbox[last_id..].first_items(3) {
    id = last_id + i + 1
    page.push(
      if @garbled.get(id) is some(members) {
        "\{\"id\": {id}, {members}\}"
      } else {
        json.encode(Message { id, from: sms.from, text: sms.text, date: sms.at })
      }
    )
  }

  gateway_reply("\"Messages\": [{page.join(", ")}]")
}

// Adds a message that has an id and these members.
fn Telco.garble(edit self, members: Str) {
  @site.say("", "")
  @garbled[@site.inbox.size] = members
}

fn form_field(request: PeerRequest, name: Str) -> Text {
  pair = request.body.split('&').first_where(pair => pair.starts_with("{name}="))
    else panic("the form has {name}")
  web.form_decode(pair.trim_prefix("{name}="))
}

fn Telco.take_text(edit self, request: PeerRequest) -> FakeResponse {
  (to, text) = (form_field(request, "to"), form_field(request, "message"))
  if to == @stalled_phone { return FakeResponse { status: 504, delay_ms: 60_000 } }

  @sent.push(Sent { to, text })
  @site.receive(to, text, request.at)
  gateway_reply(`"Recipients": [{"statusCode": 101, "status": "Success"}]`)
}

fn Telco.count_sent(self, words: Str) -> Int { @sent.count(sms => sms.text.contains(words)) }

fn with_gateway(scene: fn()) {
  variables: [Str] = [
    "SMS_URL={peer_address("sms")}",
    "SMS_USERNAME=roads",
    "SMS_SHORT_CODE=20880",
    "SMS_API_KEY=placeholder-key",
  ]
  scenarios.run(
    main,
    autostart: false,
    settings: variables,
    files: [("road.json", json.encode(short_road()))],
    scene,
  )
}

const run_job = "run road.json job --poll 5m"

fn expect_finished(job: HostProcess) {
  expect job.wait_for_exit(24h * 5) == 0
  expect job.stdout().starts_with("Kimana-Isinet road: 2 of 2 stretches finished\n")
  Peers.site.check_report(job.stdout())
}

test "a job is directed to its end, and each text is sent once" {
  with_gateway(() => {
    job = start_command(run_job)
    expect_finished(job)
    expect job.stderr().contains(" to G1: G1 order 1: ")
      and job.stderr().contains(" from G1: Done 1\n")
    expect Peers.sent.all(sms => Peers.sent.count(other => other == sms) == 1)
    expect Peers.count_sent("Work has ended") == 9

    // Once it has ended, running it again only reports.
    count = Peers.sent.size
    expect run_command("report job") == CommandResult { stdout: job.stdout() }
    expect run_command(run_job) == CommandResult { stdout: job.stdout() }
    expect Peers.sent.size == count
  })
}

test "texts from before the job began are passed over" {
  with_gateway(() => {
    for _ in 0..4 { Peers.site.say(short_road().supervisor, "FINISH") }
    expect_finished(start_command(run_job))
  })
}

test "Ctrl-C prints the report, and the next run carries on" {
  with_gateway(() => {
    first = start_command(run_job)
    wait(1m)
    expect run_command(run_job)
      == CommandResult { exit_code: 2, stderr: "gravel: this job is already being run\n" }
    first.signal(:int)
    expect first.wait_for_exit(1s) == 1 and first.stdout().contains("hasn't answered order 1")

    wait(1h)
    expect_finished(start_command(run_job))
    expect Peers.count_sent("G1 order 1:") == 1
  })
}

test "a job isn't begun without a gateway that works" {
  with_gateway(() => {
    set_peer("sms", :status(401))
    result = run_command(run_job)
    expect result.exit_code == 2 and result.stderr.starts_with("gravel: can't read the inbox: ")
    expect run_command("report job").stderr == "gravel: no job has begun in that folder\n"
  })
}

test "run needs its settings" {
  with_tool(() => {
    result = run_command(run_job)
    expect result.exit_code == 2 and result.stderr.contains("SMS_URL")
  })
}

test "a job isn't run if the inbox would be read too seldom to send a roller in time" {
  with_gateway(() => {
    job = start_command("run road.json job --poll {each("16m", "3h")}")
    wait(24h * 5, jumps: 100)
    expect Peers.count_sent("wasn't rolled in time") == 0
    expect job.exit_code() == 2 and Peers.sent.is_empty()
    expect job.stderr() == "gravel: --poll can't be longer than reply_minutes, which is 15\n"
  })
}

test "no watering is wasted at any --poll that's accepted, even with no drying time to spare" {
  with_gateway(() => {
    (reply_minutes, poll) = (each(5, 15), each(4, 5, 15, 20, 45))
    var plan = short_road()
    plan.pace = road.Pace { reply_minutes, drying_minutes: 2 * reply_minutes + 13 }
    write_file("road.json", json.encode(plan))
    Peers.site = Field.new(plan, scene_start)

    job = start_command("run road.json job --poll {poll}m")
    wait(10h, jumps: 200)
    expect Peers.count_sent("wasn't rolled in time") == 0
    if poll <= reply_minutes { expect_finished(job) } else { expect job.exit_code() == 2 }
  })
}

test "a crew's phone can be changed between runs" {
  with_gateway(() => {
    var plan = short_road()
    plan.crews[0].phone = "+254799999999"
    plan.pace.reply_minutes = 10
    write_file("mistaken.json", json.encode(plan))
    first = start_command("run mistaken.json job")
    wait(1m)
    first.signal(:int)
    expect first.wait_for_exit(1s) == 1

    expect_finished(start_command(run_job))
  })
}

test "a watering is called off if the job is carried on with too short a drying time" {
  with_gateway(() => {
    first = start_command(run_job)
    while Peers.count_sent(" water S") == 0 { wait(1m) }
    first.signal(:int)
    expect first.wait_for_exit(1s) == 1

    var plan = short_road()
    plan.pace.drying_minutes = 30
    write_file("road.json", json.encode(plan))
    second = start_command(run_job)
    wait(1s)
    expect Peers.count_sent("is called off") == 1
    expect second.wait_for_exit(24h) == 1 and Peers.count_sent(" roll S") == 0
    expect second.stdout().contains("it's too long to water and roll in time")
  })
}

test "a job isn't carried on with another road, or from a damaged file" {
  with_gateway(() => {
    job = start_command(run_job)
    wait(1m)
    job.signal(:term)
    expect job.wait_for_exit(1s) == 1

    write_file("other.json", kimana_file)
    expect run_command("run other.json job").stderr
      == "gravel: once a job has begun, only its phones, hours and pace can change, and half_width on a stretch that isn't begun\n"

    saved = read_file("job/job.json") else panic("the job was saved")
    (sound, damaged) = each(
      (`"drawn":[`, `"drawn":[1`),
      (`"chases":[[0,`, `"chases":[[7,`),
      (`"chases":[[0,`, `"chases":[[30,`),
    )
    write_file("job/job.json", saved.replace(sound, damaged))
    result = run_command(run_job)
    expect result.exit_code == 2
      and result.stderr.starts_with("gravel: the job's file is damaged: ")
  })
}

test "GRAVEL after work has ended carries the job on at the next run, and lasts through a restart" {
  with_gateway(() => {
    supervisor = short_road().supervisor

    // Of the first five orders, three are to load.
    Peers.site = Field.new(short_road(), scene_start, List.filled(5, Luck.pit_empty))
    ended = start_command(run_job)
    expect ended.wait_for_exit(24h * 5) == 1 and Peers.count_sent("Work has ended") == 9
    expect ended.stdout().contains("  Hill pit: 0 of 30 loads, then found empty\n")

    Peers.site.say(supervisor, "GRAVEL 12 Hill pit")
    next = start_command(run_job)
    wait(1m)
    next.signal(:int)
    expect next.wait_for_exit(1s) == 1

    last = start_command(run_job)
    expect_finished(last)
    expect last.stdout().contains("  Hill pit: 3 of 12 loads\n")
    expect Peers.count_sent("12 more loads") == 1 and Peers.count_sent("Work has ended") == 18
  })
}

test "crews that were sent home are told once that work has started again, before any order" {
  with_gateway(() => {
    var plan = short_road()
    for edit pit in plan.pits { pit.loads = 0 }
    write_file("road.json", json.encode(plan))
    expect start_command(run_job).wait_for_exit(1h) == 1 and Peers.count_sent("Work has ended") == 9

    Peers.site.say(plan.supervisor, "GRAVEL 3 Hill pit")
    next = start_command(run_job)
    wait(1m)
    next.signal(:int)
    expect next.wait_for_exit(1s) == 1
    expect_finished(start_command(run_job))

    for crew in plan.crews {
      expect Peers.sent.filter(sms => sms.to == crew.phone)[1].text
        == "Work has started again. If you can't work, or have moved, send DOWN."
    }

    expect Peers.count_sent("Work has started again") == plan.crews.size
  })
}

test "RESUME after work has ended carries the job on at the next run, and lasts through a restart" {
  with_gateway(() => {
    var plan = short_road()
    plan.crews.remove(samples.g2)
    write_file("road.json", json.encode(plan))
    Peers.site = Field.new(plan, scene_start)
    ended = start_command(run_job)
    wait(1m)
    Peers.site.say(plan.supervisor, "FINISH")
    expect ended.wait_for_exit(24h * 5) == 1 and ended.stdout().contains(": not begun\n")

    // It's heard at night, when nothing can be ordered.
    wait(10h)
    Peers.site.say(plan.supervisor, "RESUME")
    next = start_command(run_job)
    wait(1m)
    next.signal(:int)
    expect next.wait_for_exit(1s) == 1

    expect_finished(start_command(run_job))
    expect Peers.count_sent("FINISH is canceled") == 1
  })
}

// Returns the short road as a dead end, whose stretches are both a village's only way out.
fn short_dead_end(halves: [Bool]) -> Road {
  var plan = short_road()
  plan.junctions.truncate(1)
  plan.stretches[1].loads = 3
  for i, edit stretch in plan.stretches { stretch.half_width = halves[i] }
  plan
}

test "half_width can be turned on after work has ended, and the job carries on through restarts" {
  with_gateway(() => {
    write_file("road.json", json.encode(short_dead_end([false, false])))
    ended = start_command(run_job)
    expect ended.wait_for_exit(1h) == 1 and ended.stdout().count("or half_width\n") == 2

    plan = short_dead_end([true, true])
    write_file("road.json", json.encode(plan))
    Peers.site = Field.new(plan, scene_start)
    while Peers.count_sent("right side") == 0 {
      next = start_command(run_job)
      wait(30m, jumps: 100)
      next.signal(:int)
      expect next.wait_for_exit(1s) == 1
    }

    expect_finished(start_command(run_job))
    expect Peers.count_sent(" is begun. ") == 4 and Peers.count_sent("Work has ended") == 18
  })
}

test "half_width can be turned on or off for a stretch that isn't begun, and for no other" {
  with_gateway(() => {
    var plan = short_road()
    plan.crews.remove(samples.g2)
    plan.stretches[1].loads = 2
    for edit stretch in plan.stretches { stretch.half_width = each(false, true) }

    // S2 is begun, and maybe finished, while S1 is left.
    var revised = copy plan
    revised.stretches[0].half_width = not plan.stretches[0].half_width
    Peers.site = Field.new(revised, scene_start)
    write_file("road.json", json.encode(plan))
    first = start_command(run_job)
    wait(1m)
    Peers.site.say(plan.supervisor, "FINISH")
    if each(false, true) { first.signal(:int) }
    expect first.wait_for_exit(24h * 5) == 1

    (saved, count) = (read_file("job/job.json"), Peers.sent.size)
    var mistaken = copy revised
    mistaken.stretches[1].half_width = not plan.stretches[1].half_width
    write_file("road.json", json.encode(mistaken))
    expect run_command(run_job) == CommandResult {
      exit_code: 2,
      stderr: "gravel: half_width can't change once a stretch is begun: S2 (km 0.1-0.2)\n",
    }

    mistaken = copy revised
    mistaken.stretches[0].loads = 3
    write_file("road.json", json.encode(mistaken))
    expect run_command(run_job).stderr.starts_with("gravel: once a job has begun, only ")
    expect read_file("job/job.json") == saved and Peers.sent.size == count

    write_file("road.json", json.encode(revised))
    Peers.site.say(plan.supervisor, "RESUME")
    expect_finished(start_command(run_job))
  })
}

test "lunch can be added, changed and removed between runs" {
  with_gateway(() => {
    // The scene begins at 07:00, and each run lasts an hour.
    var plan = short_road()
    runs: List<(Int?, Bool)> = [(none, true), (8, false), (9, false), (none, true)]
    for (lunch, gives_orders) in runs {
      plan.hours.lunch = lunch.map(start => road.Lunch { start, end: start + 1 })
      write_file("road.json", json.encode(plan))
      count = Peers.count_sent("Reply DONE")
      job = start_command(run_job)
      wait(59m, jumps: 100)
      job.signal(:int)
      expect job.wait_for_exit(1s) == 1
      expect (Peers.count_sent("Reply DONE") > count) == gives_orders
      wait(1m)
    }

    expect_finished(start_command(run_job))
    expect Peers.count_sent("Reminder") == 0
  })
}

// ## Failures

test "a phone that can't be reached holds up no other" {
  with_gateway(() => {
    Peers.stalled_phone = short_road().crews[0].phone
    job = start_command(run_job)
    wait(1s)
    expect Peers.count_sent("G1 order") == 0 and Peers.count_sent("T1 order") == 1

    wait(1m)
    Peers.stalled_phone = none
    expect_finished(job)
    expect job.stderr().count("can't text G1 yet") == 1
  })
}

test "no new order is given while the inbox can't be read" {
  with_gateway(() => {
    job = start_command(run_job)
    wait(1m)
    count = Peers.sent.size
    Peers.is_inbox_down = true
    wait(3h, jumps: 100)
    expect Peers.sent.size == count

    Peers.is_inbox_down = false
    expect_finished(job)
    expect job.stderr().count("no new orders until the inbox can be read") == 1
  })
}

test "a stranger's message with no text doesn't stop the job" {
  with_gateway(() => {
    job = start_command(run_job)
    wait(1m)
    Peers.garble(`"from": "+1", "date": "2027-01-09T09:00:00Z"`)
    expect_finished(job)
  })
}

// PHONE stands for the sender's number.
table Flaw  | members: Str {
  no_text   | `"from": "PHONE", "date": "2027-03-01T09:00:00Z"`
  null_text | `"from": "PHONE", "text": null, "date": "2027-03-01T09:00:00Z"`
  no_sender | `"text": "RAIN", "date": "2027-03-01T09:00:00Z"`
  no_date   | `"from": "PHONE", "text": "RAIN"`
  bad_date  | `"from": "PHONE", "text": "RAIN", "date": "Monday"`
}

test "a broken message is logged and never obeyed, and a sender on the job is asked once" {
  set_time_limit(120s)
  with_gateway(() => {
    phone: Text = each(short_road().supervisor, short_road().crews[0].phone, "+1")
    (flaw, is_before_job) = (each(Flaw.all), each(false, true))
    if is_before_job { Peers.garble(flaw.members.replace("PHONE", phone)) }
    first = start_command(run_job)
    wait(1m)
    if not is_before_job { Peers.garble(flaw.members.replace("PHONE", phone)) }
    wait(10m)
    first.signal(:int)
    expect first.wait_for_exit(1s) == 1

    second = start_command(run_job)
    expect_finished(second)
    expect (first.stderr() + second.stderr()).count(" broken message ") == 1
    expect Peers.count_sent("Rain") == 0

    is_asked = not is_before_job and phone != "+1" and flaw is not :no_sender
    asked = Peers.sent.filter(sms => sms.text.contains("send it again")).map(sms => sms.to)
    expect asked == if is_asked { [phone] } else { [] }
  })
}

test "an order that can't be saved isn't sent" {
  with_gateway(() => {
    job = start_command(run_job)
    wait(1m)
    count = Peers.sent.size
    set_disk_fault(:full)
    expect job.wait_for_exit(1h) == 2 and Peers.sent.size == count

    set_disk_fault(:ok)
    expect_finished(start_command(run_job))
  })
}

test "the road is finished through mishaps, with a gateway that often fails" {
  with_gateway(() => {
    lucks = Luck.all.filter(luck => luck is not :pit_empty).flat_map(luck => [luck, :fine])
    Peers.site = Field.new(short_road(), scene_start, List.filled(each(0..6), Luck.fine) + lucks)
    job = start_command(run_job)
    wait(1s)
    set_peer("sms", :flaky(25))
    exit_code = job.wait_for_exit(24h * 5)
    output = job.stdout()
    expect output.starts_with("Kimana-Isinet road: 2 of 2 stretches finished\n")
    Peers.site.check_report(output)

    // All that's left to see to is any load that went missing, and any machine that's still down.
    places = (output.cut_text("Needs attention:\n").1 else "").lines()
    expect places.filter(place => not place.contains("was empty after a breakdown")).join("\n")
      == Peers.site.broken_down().map(crew => "  {crew}: broken down").join("\n")
    expect exit_code == if places.is_empty() { 0 } else { 1 }
  })
}

test "of two runs that start together, one directs the job" {
  with_gateway(() => {
    jobs = simulate(only: [], () => {
      started = tasks.map_index(2, _ => start_command(run_job))
      wait(1m)
      started
    })

    [winner] = jobs.filter(job => job.exit_code() is none) else panic("just one is running")
    expect_finished(winner)
    expect Peers.count_sent("G1 order 1:") == 1
  })
}

fn Telco.last_order_sent(self) -> Int {
  numbers = @sent.filter_map(sms => (try sms.text.cut_text(" order ").1).cut(':').0.to_int())
  numbers.max() else 0
}

fn last_order_saved() -> Int {
  saved = read_file("job/job.json") else return 0
  (json.decode_saved<Progress>(saved) catch e {
    panic("the file is whole: {e}")
  }).desk.works.orders_given
}

test "whatever fails, no order is forgotten and the road is finished" {
  set_time_limit(120s)
  with_gateway(() => {
    // The faults come as the job begins, or once it's well under way.
    if each(false, true) {
      first = start_command(run_job)
      wait(50m, jumps: 100)
      first.signal(:int)
      wait(10m)
    }

    simulate(() => {
      _ = start_command(run_job)
      wait(6m)
    })

    power_loss()
    expect last_order_saved() >= Peers.last_order_sent()
    expect_finished(start_command(run_job))
  })
}

test "a job can be carried on after a text with the earliest or the latest of dates" {
  with_gateway(() => {
    job = start_command(run_job)
    wait(1m)
    date = each("0000-01-01T00:00:00Z", "0000-01-01T00:00:00+23:00", "9999-12-31T23:59:59-23:00")
    Peers.garble(`"from": "+254700000100", "text": "RAIN", ` + "\"date\": \"{date}\"")
    wait(10m)
    job.signal(:int)
    expect job.wait_for_exit(1s) == 1

    Peers.site.say(short_road().supervisor, "DRY")
    expect_finished(start_command(run_job))
  })
}
