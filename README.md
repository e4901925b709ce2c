# Gravel the Long Road
`gravel` directs the crews that resurface one rural road, by text message. It orders each stretch
shaped, supplied, watered and rolled, waits for the replies, and replans after rain or a breakdown.
It ends by reporting the finished stretches, the gravel used and the places that need attention.

## Running it
Build it with `stet release -o out/gravel`, and keep the folder out/ together.

```sh
out/gravel check examples/kimana.json                  # look for mistakes in a road file
out/gravel rehearse examples/kimana.json --mishaps 10  # play it through with imaginary crews
```

A real job needs an Africa's Talking account with a two-way short code. That service's API was written
from memory, and has only been tried against imitations, so try it on their sandbox before a crew depends on it.

```sh
export SMS_URL=https://api.africastalking.com SMS_USERNAME=… SMS_SHORT_CODE=… SMS_API_KEY=…
out/gravel run examples/kimana.json job  # logs the texts to standard error, then prints the report
out/gravel report job                    # how it stands, at any time
```

The folder `job` keeps the state, so after Ctrl-C or a power cut the same command carries on. Only
the phones, hours and pace in the road file can be changed between runs, and `half_width` on a stretch
that isn't begun. The exit code is 0 if all is well, 1 if something needs attention, and 2 if the
command couldn't do its work. The inbox is read every 20 seconds, or as `--poll` says, which can't be
longer than `reply_minutes`. In dry weather, a run gives up after `give_up_minutes` of working hours
with no text.

## The road file
Start from examples/kimana.json. Places are in km along the road, and never inside a stretch. A
junction is a way out to another road. A stretch with `has_diversion` lets traffic by while it's
under work. No two pits can have one name, ignoring capitals and extra spaces. Two more fields are
optional, and these are their defaults:

```json
"hours": {"start": 7, "end": 17, "utc_offset": 3},
"pace": {
  "truck_kph": 25, "grader_kph": 15, "roller_kph": 6,
  "load_minutes": 10, "tip_minutes": 5, "fill_minutes": 20,
  "shape_minutes_per_km": 120, "spread_minutes_per_km": 120,
  "water_minutes_per_km": 60, "roll_minutes_per_km": 120,
  "drying_minutes": 120, "reply_minutes": 15, "give_up_minutes": 1200
}
```

## Lunch
`hours` may have `"lunch": {"start": 13, "end": 14}`, in whole hours of local time, for every day. It
must begin after the day starts, and end before the day does. `check` gives its time. Like the other
hours, it can be added, changed or removed between runs.

No new order or reminder is written during lunch, but texts are still read and answered. Crews put
down their work for it, in a rehearsal too, so it counts neither toward an order's being overdue nor
toward `give_up_minutes`.

Gravel still dries. So a watering waits for the afternoon unless it can be rolled before lunch, or
`drying_minutes` has room for lunch as well. A stretch that fits nowhere in the day is left as too long.

## Half-width stretches
A stretch with `"half_width": true` is worked one side at a time, and has one lane where another would
be closed. Trucks may be sent through it, and it counts as a village's way out. It needs at least two
loads, and can't have a diversion too. Two stretches that touch are never one lane at once.
Any gap between two stretches, even a meter, counts as room to pass.

Left and right are as seen facing the higher km. The left is done first, and takes the odd load. Each
side is shaped, supplied, spread, watered and rolled by itself, in half the whole stretch's minutes,
rounded up. The stretch is only begun if the pits can supply both sides, gets its right side even after
`FINISH`, and counts as finished when both are.

Texts name a side as `S4 (km 1.5-2, left side facing km 2)`, and the supervisor is told when each is
begun and finished. `check` lists the half-width stretches, and `STATUS` those that have one lane. The
report goes by the side in hand:

```
S4 (km 1.5-2): left side: shaped, 1 of 4 loads spread
S4 (km 1.5-2) is ONE LANE: left side finished; right side: partly shaped
```

## The texts
An order reads `T1 order 8: Go from km 0 to km 1.5 and tip on S4 (km 1.5-2), then wait at km 1.5.
Reply DONE 8`. One may arrive twice, and is only to be done once.

| Reply | Meaning |
|-|-|
| `DONE 8` | Order 8 is done. |
| `EMPTY 8` | The pit in order 8 has no gravel. |
| `DOWN` | The machine can't work, and is off the road. Its order is canceled. |
| `READY 1.5`, `READY 1.5 FULL`, `READY 1.5 EMPTY` | It's waiting at km 1.5, after a breakdown or an order that was called off. |
| `RAIN` | No new orders until the supervisor sends `DRY`. There's a reminder on each working day that starts after it. |
| `STATUS` | Asks how the work stands. |
| `FINISH` | Supervisor only: finish the stretches that are begun, and no others. |
| `RESUME` | Supervisor only: cancel a FINISH. |
| `GRAVEL 12 Hill pit` | Supervisor only: 12 more loads may be ordered from that pit, beyond those already drawn, even if it was found empty. The count is from 0 to 100,000. |
| `T1 DONE 8`, `T1 DOWN`, `T1 READY 1.5` | The supervisor answers for a crew. |

`GRAVEL` and `RESUME` last through a restart with the same road file. If they're sent after work has
ended, they take effect at the next `run`, which carries on. Whatever restarts the work, its first order
other than to stockpile comes with a text to every crew, which needs no answer: `Work has started again.
If you can't work, or have moved, send DOWN.`

A message that comes with its text, sender or date missing or unreadable is logged and never obeyed.
If a crew or the supervisor sent it during the job, they're asked to send it again.

`READY` is refused outside the range from the lowest km in the road file to the highest, and the
answer gives that range. A wrong km within the range is still believed.

## Known limits
- A mistyped job folder begins a new job, and texts the crews.
- A slow `--poll` can miss a watering that only fits in a few minutes of the day.
- A bowser that waters before lunch and answers after it hides that drying time.
- A phone that answers every text by itself never stops, since each of its answers is answered.
- A text that the gateway always refuses holds up the later ones to that phone.
- If a phone is changed between runs, its unread texts are taken for a stranger's, and aren't obeyed.
- A text to a phone that has opted out is only logged. The supervisor gets no text about it.
- A long gateway outage ends a run with "Nobody answers", even if the crews have answered.
- An inbox page that isn't valid JSON stops new orders.
- A message that's twice in one page of the inbox is obeyed twice.

## What's proved, and what's tested
The proofs are about the program's record of the road, which is only as true as the crews' replies
and the road file's pace. They begin once a text has been read as a reply, and stop at the order that
is recorded. Reading replies is only tested, and so is all that the texts and the report say, such as
which stretches are closed. The proofs that add up times hold for dates within 10,000 years of 1970,
and orders that take under 500 years.

| Proved | Only tested |
|-|-|
| **Trucks.** An order covers the whole journey to its pit, its water point or the near end of its stretch. It stands until its crew or the supervisor reports, and until then no stretch on a truck's way is closed. A stretch with no diversion or `half_width` is closed while a crew has an order on it, while it's half shaped or heaps lie on it, and while it's wet and can still be rolled. | That a DONE with the wrong number doesn't end an order. That a journey that's safe is allowed, and that no text but an order tells a truck to move. |
| **Places.** No READY is believed below the lowest km in the road file, or above the highest. | That one within the range is accepted, and the answer to one that isn't. |
| **Villages.** Every village always has an open road to a junction, if only of one lane. | |
| **One lane.** A half-width stretch is never closed, and is one lane whenever another would be. Work moves to its right side only once the left is finished, with no order or heap left on it, and never moves back. Two stretches that touch are never one lane at once. | That each text names the side in hand, and that crews carry on elsewhere while a side waits. |
| **Both sides.** A half-width stretch is finished only if each side had its gravel, and was rolled by its own deadline. What's said below of watering and deadlines holds for each side, with half the minutes. Nothing undoes a finished side, or changes the `half_width` of a begun stretch. | That a side gets no more than its share, that a stretch is only begun with gravel for both sides, and that the right side is begun at all. Changing `half_width` between runs, and refusing the run. |
| **Ordering a watering.** It's ordered only if a working roller is free, and two texts, the roller's drive and the rolling fit in the drying time. With the bowser's own order and work, all of that also fits in the working day. A lunch that would interrupt any of it counts against both. | Choosing that roller, and sending it once the bowser has answered. |
| **Calling one off.** Whenever the work is reviewed, a watering is called off if it has rained since the order, its roller is down, or that roller couldn't finish in time from where it is, by the present pace and hours. | Reviewing after each reading of the inbox, and telling the bowser. Calling off a watering that's unsent, overdue or interrupted by a new lunch, or a rolling that's too late. |
| **The deadline.** Only the bowser's DONE sets one, and not if it has rained since the order. It's the drying time after that text, or after the watering's earliest end if the answer was overdue or the order was called off. Once that end has passed, no new road file moves it, or makes a late answer prompt. Rain brings it forward to when the rain was reported, a shorter drying time brings it forward by the difference, and nothing puts it back. A stretch is finished only with all its gravel, by a roller's DONE that's sent by its deadline. | Taking a text's time from the gateway, and taking up a new road file when a run begins. |
| **Ruts.** No load is ordered onto a shaped stretch or side that rain has fallen on while it had no gravel. That lasts until a shaping is ordered, or a load that was ordered before the rain is tipped. | That it's then shaped again, and stays closed meanwhile if its loads never came. |
| **Lunch.** No order or reminder is written during lunch, though an order may be called off. An order's first reminder is set for when the time allowed for the job is up, not counting lunch. No reminder comes before the time that's set. | How long a job is allowed, unless it's a watering. That later reminders leave out lunch too. Setting a reminder's time again after rain, a change of lunch or a night, even one with the program stopped. That orders go out again after lunch, and that it doesn't count toward giving up. |
| **Loads.** Every load that's ordered is entered, and the loads drawn always equal those spread, stockpiled and unaccounted for. A load is heaped or stockpiled only by DONE for its tipper's order, and spread only by DONE for a grader's order on those heaps. It's struck off a pit only by EMPTY for its own order, and recorded as lost only by READY with EMPTY. | Which of the unspread loads the report calls stockpiled and which unaccounted for, and where it says that they are. |
| **Pits.** No load is ordered from a pit that's on record as empty, or beyond its latest count. Only the supervisor's `GRAVEL` gives a pit a new count, or lets an empty one be used again. Neither it nor `RESUME` changes any count of loads drawn, spread, stockpiled or unaccounted for. | That a tipper's `EMPTY` puts its pit on record as empty. That `GRAVEL` is obeyed, for the pit and the count that it names. |
| **Saving.** The only texts that are sent are those of an outbox that has been saved, with the rest of the job. | That a job carries on after a kill, a power cut, a full disk or a failing gateway. |
| **Who is obeyed.** A stranger's text changes nothing. No text but a crew's own report, or the supervisor's in its name, ends its order or changes its place, its cargo or whether it's down. `DRY`, `FINISH` and `RESUME` are accepted from the supervisor, and from nobody else. `RAIN` is accepted from anyone on the job. | That `RAIN` then stops all new orders, and that `FINISH` keeps new stretches from being begun. That a crew's other reports are accepted when they should be. |

That the road gets finished at all is only tested. Whole jobs are run on generated roads, with and
without half-width stretches and lunch, and with lost texts, breakdowns and rain, against a model that
sees only the texts and checks the rules on the ground. One stretch is also taken through generated
turns of rain, breakdowns and restarts with a new drying time.

That no load is stockpiled while a stretch could still use it is only tested, on generated turns of
broken and silent tippers. So is telling the crews that work has started again.

That no message with an id keeps later ones from being read is only tested, on generated messages.
So are the reminders to send DRY and the time at which a run gives up, under generated hours.

The road file and a saved job are checked at run time, each time they're read.
