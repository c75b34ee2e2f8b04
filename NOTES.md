# Notes

## Open questions
There are none.

## Rules that must always hold
1. However outages overlap, whether they're the room's or declared, no second is restored to me twice.
2. Whatever was acknowledged survives a crash: my answer, a declaration, a lifting, or an entered answer and its line in my report.
3. A `declare`, `lift` or `enter` that's refused changes nothing.
4. A closed section accepts no new answers, even from the supervisor, and never opens again.
5. When I reconnect from another terminal, my clock continues, and the earlier connection is shut out.
6. My acknowledged answer and my seat are never taken by an earlier connection that waited through the same stall. The exception is a terminal and an `enter` that both connect during the stall and both wait it out. If they answer the same question, either answer may stand.
7. An outage of the whole room costs me no exam time, and none of my own allowance.
8. My own disconnections are restored up to the allowance that everyone has, and no further.
9. The supervisor's account explains every second of my clock.
10. If my terminal's dying leaves the room's share cut off, the room is out from my last check-in at the latest, however slowly the others died.
11. A student who has finished never counts toward an outage of the room, and their finishing never turns my own disconnection into one.
12. A late declaration gives me the same clock as a prompt one, unless a section or break of mine, or anyone's last section, closed in between. A last section that runs out has closed, however late the report shows it. Extra time that was refused in the meantime stays refused.
13. A declaration never costs me time or allowance, and restores only seconds in which it covers me and I was cut off. Allowance that it gives back may restore others. This doesn't reach what happens later because a student sits for longer, such as a change in the room's share.
14. Entering an answer for me changes that one answer, and nobody's clock or connection.

## Other rules
- Time is counted in whole seconds.
- A gap no longer than the silence limit is charged as work, even if the terminal hung up in it, unless the daemon restarted.
- A daemon that's frozen, suspended or unable to save for longer than the silence limit counts as down.
- The report's warning can come a second before saving has failed for the silence limit. A restart or a freeze doesn't bring it on.
- A terminal that's already back counts toward starting an outage if it was cut off when the newly found one died, or itself died within the last two silence limits. It doesn't if it was back by the time that the room was last out.
- For as long as an outage lasts, who had run out goes by the last check-in that started it. If the daemon was down, that's the earliest among the terminals that were still connected, or else its own last save.
- An outage that reaches back still restores its seconds to a student who had run out without it, unless the report already showed their section as closed.
- A student who arrives, returns or finishes in the very second of a terminal's last check-in did so before it died.
- An outage is listed as ending when the daemon sees that it's over, which for a short one can be up to a silence limit late. One that dips under the room's share is only listed again if another terminal is cut off, and the two can overlap.
- An outage of the room stops a break too. A student's own disconnection doesn't, and uses no allowance during it.
- If the room's share leaves without submitting, that's an outage, and their clocks wait until the supervisor ends the exam.
- A section is open to a declaration for as long as the report shows it open, even if it would run out in seconds that are undecided. If that gives a student their last section back, the room isn't judged again, so an outage that a prompt declaration would have allowed doesn't appear.
- A declaration that's lifted in the second that it starts still has its grace period.
- `too late` counts the seconds that the new declaration and its grace period cover, even if an earlier one reported them too. It leaves out breaks.
- Allowance that was used in a section that has closed still comes back.
- A declaration lists its students in the order that they were first named. A word that can't be a name is a bad option, as it is for `extra` and `enter`.
- A time has two digits each for its minutes and seconds, and any number for its hours. One that's too large to count is malformed.
- The time between two runs of the daemon is measured by the date. A wrong date makes the outage's length wrong in the report, but changes nobody's time left.
- Time that's left in a submitted section doesn't carry over, and a break can't be skipped.
- `enter` waits until the student's terminal has been served all that it sent, unless that terminal has stopped reading its replies. So it comes after a terminal that connected before a stall. If both connected during the stall and one hangs up, the other's answer stands.
- A sign-in that an earlier connection overtakes while it's being saved is made again, and the report counts both.
- Sending a closed section the answer that it already has gets `OK`, and changes nothing. So does clearing an answer that was already cleared, but not one that was never given. `enter` is refused even then.
- Extra time can be lowered, but has to leave some time, and is refused once the section has closed. It's judged as if the student had just checked in.
- An exam that's ended without being started is reported as starting when it was loaded, and as lasting no time.
- Students are listed in the order of their names' characters, so a10 comes before a2. Their answers go by the exam's order of sections, and then by question.
- A request's first word has to be in capitals. Spaces and tabs around its words don't matter, and nor do zeros before a question's number.
- A sign-in code ignores case, and is good for one exam. An exam's name can't be used again.
- A connection that's silent for 10 minutes is closed, and its terminal has to sign in again.
