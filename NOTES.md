# Notes

## Open questions
- **What is the center's policy?** SPEC.md names one and doesn't give it. The program restores a room's outage in full, and a student's own disconnections up to an allowance. README.md has the numbers, which are options of the daemon.
- **Does a student whose terminal kept working earn anything from a room's outage?** Taken as no, since they lost no time.
- **What if a section closes before an outage is noticed?** That takes up to two silence limits. A student who comes back in between with no allowance left is charged for those seconds until it's noticed. If their section runs out or is submitted first, rules 3 and 5 conflict. Taken as staying closed, so those seconds stay `not-restored`. The same goes for a break that ends first.
- **Is a room that dies gradually out?** Taken as no: only terminals that die within one silence limit of each other count together. So if batteries run flat over several minutes and a few terminals keep working, nearly the whole room can be dead with no outage, and everyone pays from their own allowance. The alternative is to count every cut-off terminal, which would also count students who walked out.
- **Are the last two terminals in use the room?** Taken as yes, however large the exam, and even if the others worked on for up to two silence limits before they finished. Two students can then stop their clocks for as long as they like. The alternative is a higher minimum, which would charge the last few students for a real outage.
- **Is every user who can reach the terminals' socket trusted not to flood it?** Taken as yes. Each wrong code holds a connection for a second, so thousands a second can keep students from signing in. The alternative is a quota for each Unix user, if terminals have users of their own.
- **How long are earlier exams kept?** Taken as forever, in memory, at about 40 MB for a million answers. No command removes one, and new answers are refused once memory is 75% full.
- **What is a break?** Taken as a scheduled rest between two sections. For any other absence, the supervisor approves extra time.
- **Does a latecomer get the whole time?** Taken as yes, since these are practice exams.

## Rules that must always hold
1. Overlapping outages never earn me the same second twice.
2. An answer that was acknowledged survives a crash.
3. A closed section accepts no new answers, and never opens again.
4. When I reconnect from another terminal, my clock continues, and the earlier connection is shut out.
5. An outage of the whole room costs me no exam time, and none of my own allowance.
6. My own disconnections are restored up to the allowance that everyone has, and no further.
7. The supervisor's account explains every second of my clock.

## Other rules
- Time is counted in whole seconds.
- A gap no longer than the silence limit is charged as work, even if the terminal hung up in it, unless the daemon restarted.
- A daemon that's frozen, suspended or unable to save for longer than the silence limit counts as down.
- The room's share is taken among the students who were heard from within the last two silence limits, or during an outage, since it began. Those who left earlier, have finished or haven't arrived aren't counted. A terminal that was cut off with the others counts toward starting an outage even if it's already back. An outage begins at the earliest last check-in of the cut-off terminals that are counted.
- So terminals are cut off "together" if their last check-ins are at most one silence limit apart. Terminals that die one at a time are an outage of the room if the last two in use die that close together, and never if each dies longer than that after the one before. By default, four that die up to 7 s apart are an outage from the first's last check-in, 8 to 15 s apart from the third's, and 16 s or more apart aren't one.
- An outage is listed as ending when the daemon sees that it's over, which for a short one can be up to a silence limit late. One that dips under the room's share can be listed twice, overlapping.
- A student who is back before an outage is noticed gets its seconds back when it is, so their time left can go up.
- An outage of the room stops a break too. A student's own disconnection doesn't, and uses no allowance during it.
- If most of the room leaves at once without submitting, that's an outage, and their clocks wait until the supervisor ends the exam.
- The time between two runs of the daemon is measured by the date. A wrong date makes the outage's length wrong in the report, but changes nobody's time left.
- Time that's left in a submitted section doesn't carry over, and a break can't be skipped.
- Sending a closed section the answer that it already has gets `OK`, and changes nothing.
- Extra time is at most 24 hours a section. It can be lowered, but has to leave some time, and is refused once the section has closed. It's judged as if the student had just checked in, so a refusal may not stand once their undecided seconds are restored.
- An exam that's ended without being started is reported as starting when it was loaded.
- A sign-in code ignores case, and is good for one exam. An exam's name can't be used again.
- A connection that's silent for 10 minutes is closed, and its terminal has to sign in again.
- An exam has at most 2,000 students and 20 sections. A section has at most 1,000 questions, and it and its break last at most 24 hours each.
