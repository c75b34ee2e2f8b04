# Notes

## Open questions
- **What is the center's policy?** SPEC.md names one and doesn't give it. The program restores a room's outage in full, and a student's own disconnections up to an allowance. README.md has the numbers, which are options of the daemon.
- **Does a student whose terminal kept working earn anything from a room's outage?** Taken as no, since they lost no time.
- **What is a break?** Taken as a scheduled rest between two sections. For any other absence, the supervisor approves extra time.
- **Does a latecomer get the whole time?** Taken as yes, since these are practice exams.

## Rules that must always hold
1. Overlapping outages never earn me the same second twice.
2. An answer that was acknowledged survives a crash.
3. A closed section accepts no new answers, and never opens again.
4. When I reconnect from another terminal, my clock continues, and the earlier connection is shut out.
5. An outage of the whole room costs me no exam time, and none of my own allowance.
6. My own disconnections are restored up to the allowance that everyone has, and no further.
7. The supervisor's account explains every second of my clock.
