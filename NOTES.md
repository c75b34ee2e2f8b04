# Notes

## Open questions
- **As of when is the share that starts an outage taken?** A terminal is only found to be cut off one silence limit after its last check-in. Taken as at that check-in, because taking it later breaks rules 8 and 9. So two of ten that die at 10 s aren't an outage if the rest submit at 20 s. And three of four that are dead at 70 s are one, even if the first returns or a latecomer arrives at 80 s, as are the first two to arrive if both die before anyone else does.

## Rules that must always hold
1. Overlapping outages never earn me the same second twice.
2. An answer that was acknowledged survives a crash.
3. A closed section accepts no new answers, and never opens again.
4. When I reconnect from another terminal, my clock continues, and the earlier connection is shut out.
5. An outage of the whole room costs me no exam time, and none of my own allowance.
6. My own disconnections are restored up to the allowance that everyone has, and no further.
7. The supervisor's account explains every second of my clock.
8. If my terminal's dying leaves the room's share cut off, the room is out from my last check-in at the latest, however slowly the others died.
9. Other students finishing never turns my own disconnection into an outage of the room.

## Other rules
- Time is counted in whole seconds.
- A gap no longer than the silence limit is charged as work, even if the terminal hung up in it, unless the daemon restarted.
- A daemon that's frozen, suspended or unable to save for longer than the silence limit counts as down.
- A terminal that's already back counts toward starting an outage if it was cut off when the newly found one died, or itself died within the last two silence limits. It doesn't if it was back by the time that the room was last out.
- A student who arrives, returns or finishes in the very second of a terminal's last check-in did so before it died.
- An outage is listed as ending when the daemon sees that it's over, which for a short one can be up to a silence limit late. One that dips under the room's share is only listed again if another terminal is cut off, and the two can overlap.
- A student who is back before an outage is noticed gets its seconds back when it is, so their time left can go up.
- An outage of the room stops a break too. A student's own disconnection doesn't, and uses no allowance during it.
- If the room's share leaves without submitting, that's an outage, and their clocks wait until the supervisor ends the exam.
- The time between two runs of the daemon is measured by the date. A wrong date makes the outage's length wrong in the report, but changes nobody's time left.
- Time that's left in a submitted section doesn't carry over, and a break can't be skipped.
- Sending a closed section the answer that it already has gets `OK`, and changes nothing.
- Extra time is at most 24 hours a section. It can be lowered, but has to leave some time, and is refused once the section has closed. It's judged as if the student had just checked in, so a refusal may not stand once their undecided seconds are restored.
- An exam that's ended without being started is reported as starting when it was loaded.
- A sign-in code ignores case, and is good for one exam. An exam's name can't be used again.
- A connection that's silent for 10 minutes is closed, and its terminal has to sign in again.
- An exam has at most 2,000 students and 20 sections. A section has at most 1,000 questions, and it and its break last at most 24 hours each.
