// These tests run the real main on a simulated machine.
import server/scenarios { CommandResult, run_command, write_file }
import ./samples { kimana_file }

with scenarios

fn with_tool(scene: fn()) {
  scenarios.run(
    main,
    autostart: false,
    files: [("road.json", kimana_file), ("bad.json", "[]")],
    scene,
  )
}

test "check sums up a good road file, and refuses a bad one" {
  with_tool(() => {
    expect run_command("check road.json")
      == CommandResult { stdout: "Kimana-Isinet road needs 48 loads, and its pits hold 55.\n" }
    expect run_command("check x")
      == CommandResult { exit_code: 2, stderr: "gravel: \"x\": no such file or folder\n" }
    expect run_command("check bad.json").stderr.starts_with("gravel: bad road file: ")
  })
}

test "check names the stretches that can't be done" {
  with_tool(() => {
    write_file("road.json", kimana_file.replace(`"Isinet", "km": 4`, `"Isinet", "km": 2.5`))
    result = run_command("check road.json")
    expect result.exit_code == 1
    expect result.stdout.lines()[1..]
      == ["S6 (km 2.5-3) will be left: it's the only way out of Oloile, so it needs a diversion."]
  })
}

test "a rehearsal shows the texts, and ends with the report" {
  with_tool(() => {
    result = run_command("rehearse road.json")
    expect result.exit_code == 0
    expect result.stdout.starts_with("2027-03-02 07:00 to G1: G1 order 1: Go from km 0 to km 1.5")
    expect result.stdout.contains("48 loads drawn: 48 spread, 0 stockpiled, 0 unaccounted for\n")
    expect result.stdout.ends_with("Nothing needs attention.\n")
  })
}

test "a rehearsal with mishaps still finishes the road" {
  with_tool(() => {
    output = run_command("rehearse road.json --mishaps 15 --seed 3").stdout
    expect output.contains(": DOWN\n")
      and output.contains(": RAIN\n")
      and output.contains("Reminder")
    expect output.contains("Kimana-Isinet road: 8 of 8 stretches finished\n")
  })
}
