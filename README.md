# Gravel the Long Road
`gravel` directs the crews that resurface one rural road, by text message. It orders each stretch
shaped, supplied, watered and rolled, waits for the replies, and replans after rain or a breakdown.
It ends by reporting the finished stretches, the gravel used and the places that need attention.

## Running it
Build it with `stet release -o out/gravel`, and keep the folder out/ together.

```sh
out/gravel check examples/kimana.json                  # look for mistakes in a road file
out/gravel rehearse examples/kimana.json --mishaps 10  # play it through with imaginary crews
```

A real job needs an Africa's Talking account with a two-way short code. It has only been tried
against imitations of that service (see NOTES.md).

```sh
export SMS_URL=https://api.africastalking.com SMS_USERNAME=… SMS_SHORT_CODE=… SMS_API_KEY=…
out/gravel run examples/kimana.json job  # logs the texts to standard error, then prints the report
out/gravel report job                    # how it stands, at any time
```

The folder `job` keeps the state, so after Ctrl-C or a power cut the same command carries on. Only
the phones, hours and pace in the road file can be changed between runs. The exit code is 0 if all
is well, 1 if something needs attention, and 2 if the command couldn't do its work.

## The road file
Start from examples/kimana.json. Places are in km along the road, and never inside a stretch. A
junction is a way out to another road. A stretch with `has_diversion` lets traffic by while it's
under work. Two more fields are optional, and these are their defaults:

```json
"hours": {"start": 7, "end": 17, "utc_offset": 3},
"pace": {
  "truck_kph": 25, "grader_kph": 15, "roller_kph": 6,
  "load_minutes": 10, "tip_minutes": 5, "fill_minutes": 20,
  "shape_minutes_per_km": 120, "spread_minutes_per_km": 120,
  "water_minutes_per_km": 60, "roll_minutes_per_km": 120,
  "drying_minutes": 120, "reply_minutes": 15, "give_up_minutes": 2880
}
```

## The texts
An order reads `T1 order 8: Go from km 0 to km 1.5 and tip on S4 (km 1.5-2), then wait at km 1.5.
Reply DONE 8`. One may arrive twice, and is only to be done once.

| Reply | Meaning |
|-|-|
| `DONE 8` | Order 8 is done. |
| `EMPTY 8` | The pit in order 8 has no gravel. |
| `DOWN` | The machine can't work, and is off the road. Its order is canceled. |
| `READY 1.5`, `READY 1.5 FULL`, `READY 1.5 EMPTY` | It's waiting at km 1.5, after a breakdown or an order that was called off. |
| `RAIN` | No new orders until the supervisor sends `DRY`. |
| `STATUS` | Asks how the work stands. |
| `FINISH` | Supervisor only: finish the stretches that are begun, and no others. |
| `T1 DONE 8`, `T1 DOWN`, `T1 READY 1.5` | The supervisor answers for a crew. |

## What's proved, and what's tested
The proofs are about the program's record of the road, which is only as true as the crews' replies.

| Proved | Only tested |
|-|-|
| From a truck's order until it's answered, no stretch on its way is closed. A stretch with no diversion is closed while a crew has an order on it, or heaps lie on it. | Working out where each job is, and wording its text. |
| Every village always has an open road to a junction. | |
| Watering is ordered only if a working roller is free, and can drive there and roll the stretch in less than the drying time. A stretch is finished only with all its gravel, and rolled by its deadline. | Setting that deadline, allowing for texts and the end of the day, sending the roller, and calling a watering off. |
| Every load that's ordered is entered, and the loads drawn always equal those spread, stockpiled and unaccounted for. | That a reply puts its load under the right one of those, and the report's wording. |
| The tasks that send texts are only handed ones that have been saved. | That a job carries on after a kill, a power cut, a full disk or a failing gateway. |
| A stranger's text changes nothing, and a crew's report is never taken to be about another crew. | Who may send `DRY` and `FINISH`. |

That the road gets finished at all is only tested. Whole jobs are run on generated roads, with lost
texts, breakdowns and rain, against a model that sees only the texts and checks the rules on the
ground. The road file and a saved job are checked each time they're read.
