# Gravel the Long Road
`gravel` is for the supervisor of a job to resurface one rural road. It directs the crews by text
message, and orders the work so that supply trucks and local traffic can still get through.

The road is divided into stretches. A grader shapes each one, tipper trucks bring gravel from a pit,
the grader spreads it, a bowser (a water truck) wets it, and a roller rolls it before it dries. `gravel`
texts each of those orders, waits for the crew's reply, and plans again after rain or a breakdown. It
ends by reporting the finished stretches, the gravel used and the places that need attention.

## Trying it
From the top of this project, build the program, check the example road for mistakes, and play its
job through with imaginary crews. This needs no account, and sends no texts.

```sh
stet release -o out/gravel
out/gravel check examples/kimana.json
out/gravel rehearse examples/kimana.json
```

The check prints `Kimana-Isinet road needs 48 loads, and its pits hold 55.` The rehearsal prints about
300 texts, each after its date and time. The first is an order for the grader G1:

```
G1 order 1: Go from km 0 to km 1.5 and shape S4 (km 1.5-2), then wait at km 1.5. Reply DONE 1
```

It ends with this report:

```
Kimana-Isinet road: 8 of 8 stretches finished
  S1 (km 0-0.5), 6 loads
  S2 (km 0.5-1), 6 loads
  S3 (km 1-1.5), 5 loads
  S4 (km 1.5-2), 6 loads
  S5 (km 2-2.5), 6 loads
  S6 (km 2.5-3), 7 loads
  S7 (km 3-3.5), 6 loads
  S8 (km 3.5-4), 6 loads
48 loads drawn: 48 spread, 0 stockpiled, 0 unaccounted for
  Hill pit: 26 of 30 loads
  River pit: 22 of 25 loads
Nothing needs attention.
```

Add `--mishaps 10` to have a tenth of the orders meet with a lost text, a breakdown or rain. If you move
the program, keep the folder out/ together.

## Running a real job
A real job needs an Africa's Talking account with a two-way short code. The code for that service was
written from memory, and has only been tried against imitations, so try it on their sandbox before a
crew depends on it.

Describe your road and its crews in a road file, as the next section explains. Then put your account's
details in place of the three samples here, and run the job:

```sh
export SMS_URL=https://api.africastalking.com
export SMS_USERNAME=my-account SMS_SHORT_CODE=12345 SMS_API_KEY=my-key
out/gravel run road.json job
```

This logs each text to standard error, and prints the report when it stops. At any time,
`out/gravel report job` says how the work stands.

The folder `job` keeps the state, so after Ctrl-C or a power cut the same command carries on. Between
runs you can change the phones, hours and pace in the road file, and `half_width` on a stretch that isn't
begun, but nothing else.

The inbox is read every 20 seconds, or as often as `--poll` says, which can't be longer than
`reply_minutes`. In dry weather, a run gives up after `give_up_minutes` of working hours with no text.
The exit code is 0 if all is well, 1 if something needs attention, and 2 if the command couldn't do its
work.

## The road file
Start from examples/kimana.json. Places are in km along the road, and never inside a stretch. A
junction is a way out to another road. A stretch is closed while it's under work, unless it has
`has_diversion` or `half_width`. No two pits can have one name, ignoring capitals and extra spaces.

Two more fields are optional, and their defaults are below. `drying_minutes` is how long watered gravel
stays fit to roll, and `reply_minutes` is the time allowed for a text to arrive and be acted on.

```json
"hours": {"start": 7, "end": 17, "utc_offset": 3},
"pace": {
  "truck_kph": 25, "grader_kph": 15, "roller_kph": 6,
  "load_minutes": 10, "tip_minutes": 5, "fill_minutes": 20,
  "shape_minutes_per_km": 120, "spread_minutes_per_km": 120,
  "water_minutes_per_km": 60, "roll_minutes_per_km": 120,
  "drying_minutes": 120, "reply_minutes": 15, "give_up_minutes": 1200
}
```

## Lunch
`hours` may have `"lunch": {"start": 13, "end": 14}`, in whole hours of local time, for every day. It
must begin after the day starts, and end before the day does. `check` gives its time. Like the other
hours, it can be added, changed or removed between runs.

No new order or reminder is written during lunch, but texts are still read and answered. Crews put
down their work for it, in a rehearsal too, so it counts neither toward an order's being overdue nor
toward `give_up_minutes`.

Gravel still dries. So a watering waits for the afternoon unless it can be rolled before lunch, or
`drying_minutes` has room for lunch as well. A stretch that fits nowhere in the day is left as too long.

## Half-width stretches
A stretch with `"half_width": true` is worked one side at a time, and has one lane where another would
be closed. Trucks may be sent through it, and it counts as a village's way out. It needs at least two
loads, and can't have a diversion too. Two stretches that touch are never one lane at once.
Any gap between two stretches, even a meter, counts as room to pass.

Left and right are as seen facing the higher km. The left is done first, and takes the odd load. Each
side is shaped, supplied, spread, watered and rolled by itself, in half the whole stretch's minutes,
rounded up. The stretch is only begun if the pits can supply both sides, gets its right side even after
`FINISH`, and counts as finished when both are.

Texts name a side as `S4 (km 1.5-2, left side facing km 2)`, and the supervisor is told when each is
begun and finished. `check` lists the half-width stretches, and `STATUS` those that have one lane. The
report goes by the side in hand:

```
S4 (km 1.5-2): left side: shaped, 1 of 4 loads spread
S4 (km 1.5-2) is ONE LANE: left side finished; right side: partly shaped
```

## The texts
An order reads `T1 order 8: Go from km 0 to km 1.5 and tip on S4 (km 1.5-2), then wait at km 1.5.
Reply DONE 8`. One may arrive twice, and is only to be done once.

| Reply | Meaning |
|-|-|
| `DONE 8` | Order 8 is done. |
| `EMPTY 8` | The pit in order 8 has no gravel. |
| `DOWN` | The machine can't work, and is off the road. Its order is canceled. |
| `READY 1.5`, `READY 1.5 FULL`, `READY 1.5 EMPTY` | It's waiting at km 1.5, after a breakdown or an order that was called off. |
| `RAIN` | No new orders until the supervisor sends `DRY`. There's a reminder on each working day that starts after it. |
| `STATUS` | Asks how the work stands. |
| `FINISH` | Supervisor only: finish the stretches that are begun, and no others. |
| `RESUME` | Supervisor only: cancel a FINISH. |
| `GRAVEL 12 Hill pit` | Supervisor only: 12 more loads may be ordered from that pit, beyond those already drawn, even if it was found empty. The count is from 0 to 100,000. |
| `T1 DONE 8`, `T1 DOWN`, `T1 READY 1.5` | The supervisor answers for a crew. |

`GRAVEL` and `RESUME` last through a restart with the same road file. If they're sent after work has
ended, they take effect at the next `run`, which carries on. Whatever restarts the work, its first order
other than to stockpile comes with a text to every crew, even one that's down. It needs no answer, and
reads `Work has started again. If you can't work, or have moved, send DOWN.`

A message that comes with its text, sender or date missing or unreadable is logged and never obeyed.
If a crew or the supervisor sent it during the job, they're asked to send it again.

`READY` is refused outside the range from the lowest km in the road file to the highest, and the
answer gives that range. A wrong km within the range is still believed.

NOTES.md has the finer rules, such as when a crew that doesn't answer is reminded.

## Known limits
- A mistyped job folder begins a new job, and texts the crews.
- A slow `--poll` can miss a watering that only fits in a few minutes of the day.
- A bowser that waters before lunch and answers after it hides that drying time.
- A phone that answers every text by itself never stops, since each of its answers is answered.
- A text that the gateway always refuses holds up the later ones to that phone.
- If a phone is changed between runs, its unread texts are taken for a stranger's, and aren't obeyed.
- A text to a phone that has opted out is only logged. The supervisor gets no text about it.
- A long gateway outage ends a run with "Nobody answers", even if the crews have answered.
- An inbox page that isn't valid JSON stops new orders.
- A message that's twice in one page of the inbox is obeyed twice.

## What's proved, and what's only tested
A rule that's proved holds for every input, and `stet prove` checks that. One that's only tested has held
in the cases that `stet test --scripts` tries.

The proofs are about the program's record of the road, which is only as true as the crews' replies and
the road file's pace. They begin once a text has been read as a reply, and stop at the order that is
recorded. Those that add up times hold for dates within 10,000 years of 1970, and for orders that take
under 500 years.

Reading replies is only tested, and so is all that the texts and the report say, such as which stretches
are closed. That the road gets finished at all is only tested too. For that, whole jobs are run on
generated roads, with lost texts, breakdowns and rain, against a model that sees only the texts and checks
the rules on the ground. The road file and a saved job are checked each time they're read.

### Trucks and villages
These are proved:
- No stretch on a truck's way is closed while its order stands. An order covers the whole journey, and
  stands until its crew or the supervisor reports.
- A stretch with no diversion or `half_width` is closed while a crew has an order on it, while it's half
  shaped or heaps lie on it, and while it's wet and can still be rolled.
- Every village always has an open road to a junction, if only of one lane.
- No `READY` is believed below the lowest km in the road file, or above the highest.

It's only tested that a safe journey is allowed, that no text but an order tells a truck to move, and
that a `DONE` with the wrong number doesn't end an order. Accepting a `READY` within the range is only
tested too.

### Half-width stretches
These are proved:
- A half-width stretch is never closed, and has one lane whenever another would be closed.
- Two stretches that touch are never one lane at once.
- Work moves to the right side only once the left is finished, with no order or heap left on it, and it
  never moves back.
- The stretch is finished only if each side had its gravel, and was rolled by its own deadline. The rules
  for watering hold for each side, with half the minutes.
- Nothing undoes a finished side, or changes the `half_width` of a begun stretch.

It's only tested that a stretch isn't begun without gravel for both sides, that a side gets no more than
its share, and that the right side is begun at all. So is carrying on elsewhere while a side waits, and
taking up or refusing a change to `half_width`.

### Watering and rolling
These are proved:
- A watering is ordered only if a working roller is free, and two texts, the roller's drive and the rolling
  fit in the drying time. With the bowser's own order and work, all of that also fits in the working day. A
  lunch that would interrupt any of it counts against both.
- Whenever the work is reviewed, a watering is called off if it has rained since the order, if its roller
  is down, or if that roller couldn't finish in time from where it is, by the present pace and hours.
- Only the bowser's `DONE` sets a deadline for rolling, and not if it has rained since the order. The
  deadline is the drying time after that text. If the answer was overdue or the order was called off, it's
  counted from the earliest that the watering could have ended.
- Once that earliest end has passed, no new road file moves it, or makes a late answer prompt.
- Rain brings a deadline forward to when the rain was reported, and a shorter drying time brings it forward
  by the difference. Nothing puts it back.
- A stretch is finished only with all its gravel, by a roller's `DONE` that's sent by its deadline.

Choosing the roller and sending it are only tested. So are reviewing the work after each reading of the
inbox, taking a text's time from the gateway, and taking up a new road file when a run begins. It's also
only tested that a watering is called off if it's unsent, overdue or interrupted by a new lunch, that a
rolling is if it's too late, and that the crew is told.

### Ruts
It's proved that no load is ordered onto a shaped stretch or side that rain has fallen on while it had no
gravel. That lasts until a shaping is ordered, or a load that was ordered before the rain is tipped.

It's only tested that the stretch is then shaped again, and stays closed meanwhile if its loads never came.

### Lunch and reminders
These are proved:
- No order or reminder is written during lunch, though an order may be called off.
- An order's first reminder is set for when the time allowed for the job is up, not counting lunch.
- No reminder comes before the time that's set.

How long a job is allowed is only tested, unless it's a watering. So are the times of later reminders, and
setting a reminder again after rain, a night or a change of lunch. It's also only tested that orders go out
again after lunch, that the supervisor is reminded to send `DRY`, and when a run gives up.

### Gravel
These are proved:
- Every load that's ordered is entered, and the loads drawn always equal those spread, stockpiled and
  unaccounted for. Neither `GRAVEL` nor `RESUME` changes any of those counts.
- A load is heaped or stockpiled only by `DONE` for its tipper's order, and spread only by `DONE` for a
  grader's order on those heaps.
- A load is struck off a pit only by `EMPTY` for its own order, and recorded as lost only by `READY` with
  `EMPTY`.
- No load is ordered from a pit that's on record as empty, or beyond its latest count. Only the supervisor's
  `GRAVEL` gives a pit a new count, or lets an empty one be used again.

It's only tested that no load is stockpiled while a stretch could still use it, that `EMPTY` puts a pit on
record as empty, and that `GRAVEL` is obeyed for the pit and the count that it names. So is which loads
the report calls stockpiled and which unaccounted for, and where it says that they are.

### Who is obeyed
These are proved:
- A stranger's text changes nothing.
- No text but a crew's own report, or the supervisor's in its name, ends its order or changes its place, its
  cargo or whether it's down.
- `DRY`, `FINISH` and `RESUME` are accepted from the supervisor, and from nobody else. `RAIN` is accepted
  from anyone on the job.

It's only tested that `RAIN` then stops all new orders, that `FINISH` keeps new stretches from being begun,
and that a crew's other reports are accepted when they should be. So is telling the crews that work has
started again.

### Saving and the gateway
It's proved that a text is only sent once it has been saved, with the rest of the job.

It's only tested that a job carries on after a kill, a power cut, a full disk or a failing gateway, and that
one which an older build saved does. So is reading on past a broken message that has an id.
