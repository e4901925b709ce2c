# Reviews

## 2027-01-09, of d4fde66
**Tried.** 2,000 random roads were rehearsed with no mishaps and with 25%, most with lunch. None had
a panic or an order out of hours. With no mishaps, none had a reminder or a wasted watering, and every
stretch that `check` passed was finished. Odd road files and lunches were read or refused properly.
`run` was tried against a gateway on the loopback address, with odd and huge texts, a stranger, refused
sends, two runs at once, and a job that was moved, linked or cut short. Nights and lunches were tried
by running `main` on a simulated clock.

The roads below have a junction, a pit, a water point and every crew at km 0, and the usual hours and
pace. Crews answer DONE at once, unless it says otherwise.

### Bugs, worst first
1. **Gravel that a stretch needs is stockpiled, and the stretch is left for lack of it.**
   - Input: stretches km 0-0.5 and 0.5-1 of 2 loads each, a pit of 4, and crews G1, T1, T2, T3, W1 and
     R1. T1 and T2 answer their first orders with `DOWN`. T3 supplies S2, which is finished, and the run
     waits for the repairs. T1 sends `READY 0 FULL`, and T2 does the same a few polls later.
   - Right: T1 keeps its load, and S1 is finished, as it is if both texts are read in one poll. By
     NOTES.md, only "a load that no stretch needs is stockpiled", and a run waits for the load on a
     broken tipper if a stretch needs it.
   - Seen: `T1 order 12: At km 0, stockpile your load off the road`, and on its DONE every crew is told
     that work has ended. The next run has T2 stockpile its load too. The report says
     `S1 (km 0-0.5): not begun, and the pits can't supply it`, with its two loads stockpiled at km 0.
2. **A bare stretch isn't shaped again after rain, if its first load had been ordered.**
   - Input: one stretch, km 0-0.5, of 2 loads. It's shaped, and T1 gets order 3, to tip the first load.
     Then G1 sends `RAIN`, T1 `DOWN`, T1 `READY 0 FULL`, and the supervisor `DRY`.
   - Right: G1 shapes S1 again before any gravel goes on. By NOTES.md, rain "ruts a shaped one that has
     no gravel, which is then shaped again". The program knows that there's none: before `DRY`, its
     report says `0 of 2 loads spread, and 0 stockpiled on it in heaps`.
   - Seen: the first order after `DRY` is `T1 order 5: At km 0, tip on S1`. S1 is never shaped again,
     and the job ends with `Nothing needs attention.` and exit code 0.
3. **If the program is stopped for the night, a crew is chased before it has had time for its job.**
   - Input: the same road. G1 is ordered at 16:55 to shape S1, which takes an hour, and doesn't answer
     that day. The run is stopped by Ctrl-C at 17:00, and started again at 07:00.
   - Right: the first reminder at 08:15, and the supervisor told at 09:15, as when the program is left
     running. By NOTES.md, "a crew that's overdue after hours gets the time for its job again the next day".
   - Seen: reminders at 07:00, 07:30 and 08:00. At 08:00 the supervisor is told that G1 hasn't answered,
     and to send `G1 DONE 1` or `G1 DOWN`.
4. **A message that comes twice in one page of the inbox is obeyed twice.** This did little harm.
   - Input: a page with the same `STATUS` twice, under one id.
   - Right: one answer. By NOTES.md, "a message that the gateway gives again is passed over".
   - Seen: it's logged twice, and answered twice.

### For the owner to decide
Each of these was seen, and may be deliberate.
- **Lunch can hide an hour of drying.** With lunch at 13:00, a 200 m watering was ordered at 12:30, and
  so was due by 12:57. Its DONE came at 14:10, which isn't overdue, and the roller's DONE at 16:05
  finished the stretch. If the bowser watered before it ate, that gravel was dry by 14:57.
- **A silent bowser keeps its roller, even after its watering is called off.** With one roller, a
  second stretch that was ready got no watering, though another bowser stood by full.
- **One text that the gateway always refuses holds up all later ones to that phone.** A gateway that
  refused long texts wouldn't take a crew's long remark for the supervisor, who then wasn't told that
  T1 was down.
- **A phone that answers every text by itself never stops.** "I'm driving" cost two texts at each poll,
  one of them to the supervisor.
- **A text that makes the gateway's page invalid JSON stops the inbox**, and so all new orders. A line
  break that wasn't escaped did that, though the message had an id (rule 7).
- **An order that's waiting to be sent still goes out after RAIN,** just ahead of the news of it.
- **A shaping whose DONE comes after DRY stands,** and gravel was tipped on it, as NOTES.md warns.
- **A load that never left the pit is counted as lost** after `DOWN` and `READY 5 EMPTY`. The km is
  believed too, so a mistyped one could have a truck sent through a closed stretch.
- **A roller's deadline doesn't give the day.** With `drying_minutes` of 1440, an order at 11:48 says
  "roll S4 (km 1.5-2) by 11:48".
- **A very large fleet is slow to rehearse.** 60 crews on 200 stretches took 42 s, and 81 s with 10%
  mishaps, from `stet build`. 12 crews on 100 stretches took 1 s.
