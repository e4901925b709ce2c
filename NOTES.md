# Notes

## Rules that must always hold
1. No truck is sent through a closed stretch, and no stretch closes in front of a truck on its way.
2. No village loses all its ways out.
3. A half-width stretch always has a side open to traffic, and two stretches that touch are never one
   lane at once.
4. Watering is ordered only when a roller can arrive in time. A stretch is finished only if it, or each
   of its sides, had all its gravel and was rolled before it dried.
5. Once a watering could have ended, no change of lunch, hours or pace gives its gravel longer to dry.
6. No load is ordered onto a stretch that's known to be rutted.
7. No load is stockpiled while a stretch could still use it.
8. Every load drawn from a pit is recorded as spread, stockpiled or unaccounted for, and neither GRAVEL
   nor RESUME changes those counts.
9. No crew gets an order that the program could forget, even if the power fails.
10. Only the supervisor and the crews can change the work, and a crew answers only for itself. Only the
    supervisor can send DRY, FINISH, RESUME and GRAVEL.
11. In an inbox page that's valid JSON, no message that has an id can keep later ones from being read.
12. No new order or reminder is written during lunch, and no crew is chased for its time at lunch.

## Other rules
What these say of a stretch goes for the side in hand of a half-width one, with "one lane" for "closed".

### Hours
- Every day is a working day, and lunch isn't part of its working hours. Orders and reminders are only
  written in those hours, but a job other than watering may be ordered though it will run past them.
- Outside them, an order may still be called off, and a text that was written earlier is still sent.

### Traffic and breakdowns
- Graders and rollers may cross a closed stretch. A water bowser counts as a truck.
- A stretch that a broken machine left half shaped or in heaps stays closed until a grader has been over it.
- If no more gravel can reach a stretch for now, its heaps are spread so that traffic can pass.
- A truck that's READY inside a stretch waits there, off the road, and is only ordered along that
  stretch while it's open. A grader or a roller is told to send READY from one end.

### Beginning a stretch or a side
- A stretch is begun once its first shaping is ordered. That's only done if the pits can supply all of it,
  beyond all that the begun stretches still need, on both their sides.
- A stretch that's too long to water and roll in time, first thing in the day or straight after lunch, is
  left and reported. So is a village's only way out, unless it has a diversion or `half_width`.
- A right side is begun even if the pits can no longer supply all of it, and gets what gravel there is. One
  that a new pace or new hours have made too long isn't begun, but its gravel is still kept back.
- A side only waits for a neighbor that has one lane, and holds up no other work meanwhile.
- The supervisor isn't told again that a side is begun when it's shaped again.

### Gravel
- One truckload is one load. It counts as drawn from when it's ordered, and as unaccounted for while it's on
  a truck. It stays so if the truck is empty after a breakdown, even if it never reached the pit. Only
  GRAVEL makes up for that load.
- Heaps on a stretch count as stockpiled. A load that no stretch could use is stockpiled where its truck
  stands, and isn't picked up again.
- A begun stretch could use a load while it or its right side still lacks one, even if that's on its way.
  Another could while it could be begun with what's in the pits and on all the tippers, broken and silent
  ones too. After FINISH, none could be begun.
- If gravel runs short after two stretches are begun, the nearer gets each load, so both may be left
  short where one could have been finished.
- If a begun stretch lacks more loads than the pits and all the tippers hold, broken or not, the report
  adds ", and the pits can't supply it". Heaps on it aren't lacking. Each stretch is judged by itself.
- After GRAVEL, a pit's line in the report counts from what was drawn: with 26 drawn, `GRAVEL 12 Hill pit`
  gives `Hill pit: 26 of 38 loads`. Loads that are ordered and not yet fetched are among the 26, and their
  orders stand.

### Watering
- One tank waters one stretch. A roller, or a full bowser, that's too far off for the stretch to be watered
  and rolled in time is first told to stand by at it.
- A lunch that would come between a watering's order and the end of its rolling counts against both the
  drying time and the day.
- Drying begins at the bowser's DONE. If that's overdue, or the order was called off, it's counted from the
  watering's earliest end, so a bowser that's much slower than the road file's pace has to water again.
- A stretch that isn't rolled in time is reopened, and watered again.
- A watering that's out is judged afresh by a new road file, and by where its roller now is, and is called
  off if that leaves no time to roll.
- A lunch that's added before a watering could have ended puts that end back, even if the lunch has
  already begun. Once the earliest end has passed, no new road file moves it or makes a late DONE prompt.
- A shorter drying time brings a wet stretch's deadline forward, and a roller that's still out then is
  called off. A longer one doesn't put it back. The roller isn't told of either, which can cost a second
  watering.

### Rain
- Rain calls off a watering, and spoils a stretch that's wet and not yet rolled. A watering that was out
  during rain is spoiled even if its DONE comes after DRY.
- Rain ruts a shaped stretch that has no gravel, which is then shaped again, even after FINISH. A shaping
  whose DONE comes after DRY stands, so if that reply was only late, gravel goes on a rutted stretch.
- If a bare stretch's first loads were ordered before the rain, those orders stand, but no other load is
  ordered onto it meanwhile. If they all end with no gravel on it, it's reported as rutted, and stays closed
  until it's shaped again.
- The day's reminder to send DRY comes when the day starts, or as soon after as the program is running
  within that day's hours, even if the inbox can't be read. A job that has ended gets none, and nor does a
  day on which the program only runs after hours.

### Crews that don't answer
- An overdue order is repeated twice. Then the supervisor is told, and again each morning. An overdue
  watering is called off instead of being repeated.
- A crew that's overdue after hours gets the time for its job again the next day, even if the program was
  stopped for the night or couldn't read the inbox. It's chased before that day ends, however long the job
  is. But a job isn't cut short just because of lunch, even if the reminders or the supervisor's text then
  fall on the day after.
- If the program is back after a reminder was due, that goes at once, within working hours.
- If lunch is added, changed or removed while an order is out, its crew is chased by the new lunch. For
  the time that has already passed, it gets the old lunch or the new, whichever gives it longer. A bowser
  that's watering is chased by the new pace too, but one that's overdue stays overdue.
- A crew that never answers may still be on the road. So its route is never closed and its stretch is
  never reopened until it, or the supervisor, says what happened. That can stall work.

### Texts and the gateway
- A reply is only acted on if all of it is understood. Anything else from a crew is passed to the supervisor.
- In GRAVEL, capitals, extra spaces, a last full stop and a comma for thousands don't matter. A bad count or
  an unknown pit changes nothing, and nor does RESUME with no FINISH in force. The answer says why, but a
  crew's GRAVEL of that kind is passed to the supervisor as its own words.
- Texts that were in the inbox before the job began are passed over, and so is a message that the gateway
  gives again in a later page.
- A message with no whole number for an id makes the inbox unreadable. No new order is given while the inbox
  can't be read, since news of a breakdown could be in it.
- A text is tried until the gateway takes it, unless it says that the number is bad or has opted out.
- Two jobs that share a gateway account need different phones, the supervisor's included.

### Ending a run, and carrying on
- A run ends when nothing more could be ordered, even with every machine mended. It waits for the load on a
  broken tipper only if a stretch needs it.
- The minutes of a long job count toward `give_up_minutes`, and a broken message from a crew or the supervisor
  counts as a text. A run that gives up sends nobody home, so nobody is told when work starts again.
- If work has ended and the next run can't read the inbox, it logs that and only reports. A GRAVEL or
  a RESUME then waits for a run that can.
- A new job knows nothing of the loads that an earlier one drew.
- A job that was begun with two pits of one name can be reported, but not run until one is renamed by
  hand, in both the road file and job.json.
