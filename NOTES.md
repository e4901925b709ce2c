# Notes

## Open questions
- **Is gravel "watered" (rule 14) before its watering could have ended?** It's taken not to be. So a lunch
  that's added while the bowser must still be at work puts the earliest end back, even if that lunch has
  already begun. The other choice is that no lunch ever does, which leaves the roller less time.

## Rules that must always hold
1. No truck is sent through a closed stretch, and no stretch closes in front of a truck on its way.
2. No village loses all its ways out.
3. Watering is ordered only when a roller can arrive in time, and a stretch counts as finished only
   if it has all its gravel and was rolled before it dried.
4. Every load drawn from a pit is recorded as spread, stockpiled or unaccounted for.
5. No crew gets an order that the program could forget, even if the power fails.
6. Only the supervisor and the crews can change the work, and a crew answers only for itself. Only
   the supervisor can send DRY, FINISH, RESUME and GRAVEL.
7. No message that has an id can keep later ones from being read.
8. Neither GRAVEL nor RESUME changes the count of loads drawn, spread, stockpiled or unaccounted for.
9. A half-width stretch always has a side open to traffic.
10. Two stretches that touch are never one lane at once.
11. A half-width stretch is finished only if each side had all its gravel and was rolled before it dried.
12. No new order or reminder is written during lunch.
13. No crew is chased for the time that it spent at lunch.
14. No change of lunch or hours gives watered gravel longer to dry.
15. No load is ordered onto a stretch that's known to be rutted.
16. No load is stockpiled while a stretch could still use it.

## Other rules
- Every day is a working day. Orders and reminders are only written in working hours, but a job
  other than watering may be ordered though it will run past them.
- Lunch isn't part of the working hours. As at night, an order may still be called off during it, and a
  text that was written earlier is still sent.
- Gravel dries during lunch. If lunch would come between a watering's order and the end of its rolling,
  it counts against both the drying time and the day. A stretch is too long if that leaves no time
  for it first thing in the day, and there's none straight after lunch.
- So lunch only interrupts a watering if the drying time has room for it. With the usual pace and lunch at
  13:00, no whole 500 m stretch is ordered watered from 10:45 to 14:00.
- If lunch is added, changed or removed while an order is out, its crew is chased by the new lunch. For
  the time that has already passed, it gets the old lunch or the new, whichever gives it longer.
- Graders and rollers may cross a closed stretch. A water bowser counts as a truck.
- A broken machine is taken to be pulled aside. A stretch that it left half shaped or in heaps stays
  closed until a grader has been over it.
- One tank waters one stretch, or one side of a half-width stretch. One truckload is one load.
- A stretch is only begun if the pits can supply all of it, beyond all that the begun stretches still
  need, on both their sides. One that's too long to water and roll in time is left and reported, and so
  is a village's only way out, unless it has a diversion or `half_width`.
- What these rules say of shaping, gravel, watering, rolling, rain, breakdowns and silence on a stretch
  goes for the side in hand of a half-width one, with "one lane" for "closed". None undoes a finished side.
- A side that's waiting for a neighbor to have two lanes again doesn't hold up other work. A closed
  stretch, or one with a diversion, doesn't make it wait.
- A right side is begun even if the pits can no longer supply all of it, and gets what gravel there is.
- A right side that a new pace or new hours have made too long isn't begun. Its gravel is still kept back.
- The supervisor is told once that a side is begun, and not when it's shaped again.
- If gravel runs short after two stretches are begun, the nearer gets each load, so both may be left
  short where one could have been finished.
- A roller, or a full bowser, that's too far off for a stretch to be watered and rolled in time is
  first told to stand by at it.
- If no more gravel can reach a stretch for now, its heaps are spread so that traffic can pass.
- Drying begins at the bowser's DONE. If that's overdue, it's counted from when the watering could
  first have ended, so a bowser that's much slower than the road file's pace has to water again.
- Once a watering's earliest end has passed, no change of lunch, hours or pace moves it, and an overdue
  watering stays overdue. If it isn't overdue yet, the bowser is chased by the new road file, but a DONE
  that would have been overdue by the old one still counts from the earliest end.
- A stretch that isn't rolled in time is reopened, and watered again.
- Rain calls off a watering, spoils a stretch that's wet and not yet rolled, and ruts a shaped one
  that has no gravel, which is then shaped again, even after FINISH. A watering that was out during
  rain is spoiled even if its DONE comes after DRY. A shaping whose DONE comes after DRY stands,
  so if that reply was only late, gravel goes on a rutted stretch.
- If a bare stretch's first loads were ordered before the rain, those orders stand, reminders and all, and
  so does a tipper's DONE. No other load is ordered onto it meanwhile. If they all end with no gravel on
  it, it's shaped again first. It stays closed until then, and is reported as rutted.
- While work is stopped for rain, the supervisor gets one reminder to send DRY on each working day
  that starts after the RAIN. It comes when the day starts, or as soon after as the program is running
  within that day's hours, even if the inbox can't be read. A job that has ended gets none, and nor does
  a day on which the program only runs after hours.
- A watering that's out is judged afresh by a new pace or new hours, and by where its roller now is,
  and is called off if that leaves no time to roll. A shorter drying time brings a wet stretch's
  deadline forward, and a roller that's still out then is called off. A longer one doesn't put it back.
  The roller isn't told of either, which can cost a second watering.
- A truck that's READY inside a stretch waits there, off the road, and is only ordered along that
  stretch while it's open. A grader or a roller is told to send READY from one end.
- Heaps on a stretch count as stockpiled. A load that no stretch could use is stockpiled where its truck
  stands, and isn't picked up again.
- A load stays on its truck while a begun stretch or its right side still lacks one, even if that's on its
  way. It also stays while another stretch could be begun with what's in the pits and on all the tippers,
  broken and silent ones too. After FINISH, none could be.
- A load counts as drawn from when it's ordered, and as unaccounted for while it's on a truck. It
  stays so if the truck is empty after a breakdown, even if it never reached the pit. Only GRAVEL
  makes up for that load.
- A pit that's reported empty isn't used again until GRAVEL names it. Its report line then counts
  from what was drawn: with 26 drawn, `GRAVEL 12 Hill pit` gives `Hill pit: 26 of 38 loads`. Loads that
  are ordered and not yet fetched are among the 26, and their orders stand.
- If a begun stretch lacks more loads than the pits and all the tippers hold, broken or not, the report
  adds ", and the pits can't supply it". Heaps on it aren't lacking. Each stretch is judged by itself.
- RESUME with no FINISH in force changes nothing, and is answered so.
- In GRAVEL, capitals, extra spaces, a last full stop and a comma for thousands don't matter. A bad
  count or an unknown pit changes nothing, and the answer says why. From a crew, that's passed to the
  supervisor as its own words.
- An overdue order is repeated twice. Then the supervisor is told, and again each morning. An overdue
  watering is called off instead of being repeated. A crew that's overdue after hours gets the time
  for its job again the next day, but is chased before that day ends, however long the job is. But a
  job isn't cut short just because of lunch, even if the reminders or the supervisor's text then fall on
  the day after.
- That's the same if the program is stopped for the night, or can't read the inbox. If it's back after a
  reminder was due, that goes at once, within working hours.
- A crew that never answers may still be on the road. So its route is never closed and its stretch is
  never reopened until it, or the supervisor, says what happened. That can stall work.
- A diversion or a crew can't be added to a job that has begun, and a new job forgets the ledger.
- A stretch is begun once its first shaping is ordered. From then on its `half_width` can't change, even
  when it's finished.
- A job that was begun with two pits of one name can be reported, but not run until one is renamed by
  hand, in both the road file and job.json.
- If work has ended and the next run can't read the inbox, it logs that and only reports. A GRAVEL or
  a RESUME then waits for a run that can.
- With the first order after work has ended, other than one to stockpile, every crew is told once that work
  has started again, even one that's down. No answer is awaited. A run that only gave up sent nobody home.
- A run ends when nothing more could be ordered, even with every machine mended, or after
  `give_up_minutes` with no text, unless work has stopped for rain. Only minutes within working hours
  count, but those of a long job do. It waits for the load on a broken tipper only if a stretch needs it.
- A reply is only acted on if all of it is understood. Anything else from a crew is passed to the
  supervisor. Texts that were in the inbox before the job began are passed over.
- A message whose text, sender or date is missing or unreadable is logged and never obeyed. If a crew
  or the supervisor sent it during the job, they're asked once to send it again, and it counts as a
  text for `give_up_minutes`.
- A message that the gateway gives again is passed over. One with no whole number for an id makes the
  inbox unreadable.
- No new order is given while the inbox can't be read, since news of a breakdown could be in it.
- The gateway is Africa's Talking, whose API was written from memory. Try it on their sandbox before a
  crew depends on it.
- A text is tried until the gateway takes it, unless it says that the number is bad or has opted out.
- Two jobs that share a gateway account need different phones, the supervisor's included.
