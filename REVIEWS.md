# Reviews

## 2027-01-09, of d4fde66
**Tried.** 2,000 random roads were rehearsed with no mishaps and with 25%, most with lunch. None had
a panic or an order out of hours. With no mishaps, none had a reminder or a wasted watering, and every
stretch that `check` passed was finished. Odd road files and lunches were read or refused properly.
`run` was tried against a gateway on the loopback address, with odd and huge texts, a stranger, refused
sends, two runs at once, and a job that was moved, linked or cut short. Nights and lunches were tried
by running `main` on a simulated clock.

The roads below have a junction, a pit, a water point and every crew at km 0, and the usual hours and
pace. Crews answer DONE at once, unless it says otherwise.

### Bugs, worst first
1. **Gravel that a stretch needs is stockpiled, and the stretch is left for lack of it.**
   - Input: stretches km 0-0.5 and 0.5-1 of 2 loads each, a pit of 4, and crews G1, T1, T2, T3, W1 and
     R1. T1 and T2 answer their first orders with `DOWN`. T3 supplies S2, which is finished, and the run
     waits for the repairs. T1 sends `READY 0 FULL`, and T2 does the same a few polls later.
   - Right: T1 keeps its load, and S1 is finished, as it is if both texts are read in one poll. By
     NOTES.md, only "a load that no stretch needs is stockpiled", and a run waits for the load on a
     broken tipper if a stretch needs it.
   - Seen: `T1 order 12: At km 0, stockpile your load off the road`, and on its DONE every crew is told
     that work has ended. The next run has T2 stockpile its load too. The report says
     `S1 (km 0-0.5): not begun, and the pits can't supply it`, with its two loads stockpiled at km 0.
2. **A bare stretch isn't shaped again after rain, if its first load had been ordered.**
   - Input: one stretch, km 0-0.5, of 2 loads. It's shaped, and T1 gets order 3, to tip the first load.
     Then G1 sends `RAIN`, T1 `DOWN`, T1 `READY 0 FULL`, and the supervisor `DRY`.
   - Right: G1 shapes S1 again before any gravel goes on. By NOTES.md, rain "ruts a shaped one that has
     no gravel, which is then shaped again". The program knows that there's none: before `DRY`, its
     report says `0 of 2 loads spread, and 0 stockpiled on it in heaps`.
   - Seen: the first order after `DRY` is `T1 order 5: At km 0, tip on S1`. S1 is never shaped again,
     and the job ends with `Nothing needs attention.` and exit code 0.
3. **If the program is stopped for the night, a crew is chased before it has had time for its job.**
   - Input: the same road. G1 is ordered at 16:55 to shape S1, which takes an hour, and doesn't answer
     that day. The run is stopped by Ctrl-C at 17:00, and started again at 07:00.
   - Right: the first reminder at 08:15, and the supervisor told at 09:15, as when the program is left
     running. By NOTES.md, "a crew that's overdue after hours gets the time for its job again the next day".
   - Seen: reminders at 07:00, 07:30 and 08:00. At 08:00 the supervisor is told that G1 hasn't answered,
     and to send `G1 DONE 1` or `G1 DOWN`.
4. **A message that comes twice in one page of the inbox is obeyed twice.** This did little harm.
   - Input: a page with the same `STATUS` twice, under one id.
   - Right: one answer. By NOTES.md, "a message that the gateway gives again is passed over".
   - Seen: it's logged twice, and answered twice.

### For the owner to decide
Each of these was seen, and may be deliberate.
- **Lunch can hide an hour of drying.** With lunch at 13:00, a 200 m watering was ordered at 12:30, and
  so was due by 12:57. Its DONE came at 14:10, which isn't overdue, and the roller's DONE at 16:05
  finished the stretch. If the bowser watered before it ate, that gravel was dry by 14:57.
- **A silent bowser keeps its roller, even after its watering is called off.** With one roller, a
  second stretch that was ready got no watering, though another bowser stood by full.
- **One text that the gateway always refuses holds up all later ones to that phone.** A gateway that
  refused long texts wouldn't take a crew's long remark for the supervisor, who then wasn't told that
  T1 was down.
- **A phone that answers every text by itself never stops.** "I'm driving" cost two texts at each poll,
  one of them to the supervisor.
- **A text that makes the gateway's page invalid JSON stops the inbox**, and so all new orders. A line
  break that wasn't escaped did that, though the message had an id (rule 7).
- **An order that's waiting to be sent still goes out after RAIN,** just ahead of the news of it.
- **A shaping whose DONE comes after DRY stands,** and gravel was tipped on it, as NOTES.md warns.
- **A load that never left the pit is counted as lost** after `DOWN` and `READY 5 EMPTY`. The km is
  believed too, so a mistyped one could have a truck sent through a closed stretch.
- **A roller's deadline doesn't give the day.** With `drying_minutes` of 1440, an order at 11:48 says
  "roll S4 (km 1.5-2) by 11:48".
- **A very large fleet is slow to rehearse.** 60 crews on 200 stretches took 42 s, and 81 s with 10%
  mishaps, from `stet build`. 12 crews on 100 stretches took 1 s.

## 2027-01-09, of 47b8f1a
The code is the same as for the review above, so its bugs still stand. This one looked elsewhere.

**Tried.** 10,000 random jobs were put through the desk, against a new model of the ground that sees
only the texts. They mixed tight gravel, late and lost texts, stranded machines, rain, FINISH, GRAVEL,
and restarts with other hours or another pace. None sent a truck through a closed stretch, cut off a
village, had two touching stretches one lane, ran forever, or ended with a stretch closed. 1,000 roads
were rehearsed with 50% mishaps, half with extreme hours and paces, and none had a panic. The built
program was run with odd JSON in the inbox, an inbox that hangs, 80 phones whose sends hang, a gateway
outage, a changed phone, and other spellings of the command. Whatever has a time of day below was seen
by running `main` on a simulated clock.

The roads are as above, with crews G1, T1, W1 and R1 unless it says otherwise.

### Bugs, worst first
1. **Moving lunch between runs gives watered gravel an hour more to dry, and a stretch that was rolled
   dry counts as finished.**
   - Input: one stretch, km 0-0.2, of 1 load, and lunch from 12 to 13. W1 gets order 6 at 13:00, to water
     it, which takes 12 minutes. No DONE comes, so it's called off at 13:42. At 14:05 the run is stopped,
     and started again with lunch from 13 to 14. W1 sends `DONE 6` at 14:45, and R1 `DONE 7` at 15:45.
   - Right: R1 is told to roll by 15:12, and S1 is to be watered again, as it is if lunch isn't moved. By
     NOTES.md, drying is "counted from when the watering could first have ended". That was 13:12, since
     the crew had already had that day's lunch. Rule 3 says that S1 isn't finished.
   - Seen: `roll S1 (km 0-0.2) by 16:12`, then `S1 (km 0-0.2) is finished and open.`, and the job ends with
     `Nothing needs attention.` and exit code 0. One of the random jobs did the same when lunch was added,
     along with a new pace.
2. **With a `--poll` that's accepted, a stretch that `check` passes can go unwatered, and the crews are
   blamed.**
   - Input: one stretch, km 0-0.4, of 1 load, hours from 8 to 13, and lunch from 10 to 11. A watering fits
     if it's ordered by 08:03, or from 11:00 to 11:03. `check` exits with 0. `run --poll 5m` is started at
     08:04, and the crews answer every order on time.
   - Right: S1 is watered at 11:00 and finished that day, as it is with `--poll 1m`, or else the run is
     refused. README.md's only limit on `--poll` is `reply_minutes`, which is 15.
   - Seen: after the spreading's DONE at 09:54, no text for five days. Then the run ends with `Nobody
     answers, so gravel has stopped.`, though no order was out, and the report gives no reason. On a real
     clock the polls drift, so one may come at the right time on some later day.

**Bug 1 of the review above needs no breakdown.** On its road, T1 and T2 don't answer their orders to
load until the supervisor has been told and T3 has supplied S2. They send DONE at 10:20 and 10:30. Each is
told to stockpile its load, and S1 is left `not begun, and the pits can't supply it`.

### For the owner to decide
Each of these was seen, and may be deliberate.
- **A mistyped folder begins a new job without a word.** With S2 finished and S1 closed in `job`,
  `run road.json jbo` at once ordered S2 shaped again, and took S1 for open and not begun.
- **Crews that were dismissed aren't called back when GRAVEL carries a job on.** A watering was ordered
  while the last text to its only roller was `Work has ended. Thank you.`
- **Unread texts from a phone that's changed between runs are a stranger's.** T1's `DOWN` and `RAIN`, sent
  while the program was stopped, were only logged, and a new order went out.
- **A gateway outage is reported as `Nobody answers`,** though the crews' DONEs were in the inbox. That
  text couldn't be sent either, so the next run told the supervisor that "gravel has stopped" just as it
  carried on.
- **A DRY shortly before the day starts gets a crew chased early.** G1 was ordered at 16:50 to shape for an
  hour, and RAIN came at 16:55. After DRY at 05:50 it was reminded at 07:05, and the supervisor was told at
  08:05. After DRY at 05:30, those times were 08:15 and 09:15.
- **Some news from crews never reaches the supervisor.** A bowser's `EMPTY 4` at its water point, and G1's
  `T1 DOWN`, were each refused and not passed on.
- **An order to a phone that has opted out is only logged.** Its stretch closes, and the supervisor gets no
  text about the refusal.
- **A grader is sent to spread gravel that isn't there,** if the only tipper goes DOWN with a stretch's first
  load. After `READY 0 FULL` the order stands, and the tipper has to wait for it.
