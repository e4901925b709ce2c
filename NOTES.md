# Notes

## Open questions
- **Which SMS gateway?** The spec names none. The program speaks Africa's Talking's API, which is
  the usual one in Kenya. It was written from memory, with no way to reach the real service, so try
  it on their sandbox before a crew depends on it.
- **May graders and rollers cross a closed stretch?** They do here, since the rule names trucks. A
  water bowser counts as a truck.
- **Does a broken machine block the road?** It's taken to be pulled aside. A stretch that it left
  half shaped or in heaps stays closed until a grader has been over it.
- **When does drying begin?** At the bowser's DONE. But one that's overdue may have been forgotten,
  so then it's counted from when the watering could first have ended. A bowser that's much slower
  than the road file's pace will be made to water again.
- **What if a crew never answers?** It may still be on the road, so its route is never closed and
  its stretch is never reopened until it, or the supervisor, says what happened. That can stall work.

## Rules that must always hold
1. No truck is sent through a closed stretch, and no stretch closes in front of a truck on its way.
2. No village loses all its ways out.
3. Watering is ordered only when a roller can arrive in time, and a stretch counts as finished only
   if it has all its gravel and was rolled before it dried.
4. Every load drawn from a pit is recorded as spread, stockpiled or unaccounted for.
5. No crew gets an order that the program could forget, even if the power fails.
6. Only the supervisor and the crews can change the work, and a crew answers only for itself.
