# Reviews

## 2027-01-08, at 55ea603

**No bug found.** All of this was tried on the built daemon, in real time:

- **Input:** choices and names that look like options, the edges of questions and choices, control characters in reasons, broken exam files, and requests that were malformed, pipelined or cut off in mid-line.
- **Clocks:** entries around a deadline, and together with submissions, extra time and declarations. Rooms that die slowly, briefly, or after most students have finished.
- **Crashes and races:** 40 kills and stops while 20 terminals answered and 4 supervisors entered. No acknowledged answer or entry was lost. Also 64 `enter`s at once, 8 s of failing writes, and the previous build's data in mid-exam.
- **Files:** a second daemon on the same data or sockets, and data that was linked, nested, damaged, cut short or replaced in use. Damage is refused, except that a journal cut short after a kill opens with what's left. If the folder is replaced in use, the next second's answers go to the old one, and later ones are refused.
- **Size:** 2,000 terminals with 600,000 answers, 2,000 entries and 2,000 declarations. `answers`, `report`, `end` and a restart each took under a second.

Not tried: another Unix user, a real power cut, and a change of the machine's date.

### For the owner to decide

README.md or NOTES.md allows each of these, but each could hurt a student. The worst come first. Times are seconds from the start, and the policy is the default unless it's given.

1. **A slip that's typed in after its section closes is refused for good.** With a 1-minute p and `--allowance 30s`, a's terminal dies at 10. At 120, `enter a p 2 A` exits with 1, and a declaration doesn't help. SPEC.md asks for this, but the ticket's list of refusals doesn't have it, and such slips still have to be added by hand.
2. **`enter` can say that time has run out when it hasn't.** With a 1-minute p, a's terminal dies at 55 with all of its allowance left. From 60 to 70, `enter a p 2 A` says "a has run out of time in p", and at 65 `extra` says "p has already closed for a". At 71 the same entry works, and the report shows that p never closed. Nothing tells the supervisor to try again.
3. **A terminal's repeat can undo a slip.** a's terminal goes silent at 10, and `enter a p 1 NEW` works at 11. At 30 it's back and sends `ANSWER p 1 OLD`, as README.md tells it to if that request had no reply. `answers` prints `OLD`, while the report lists only `NEW`.
4. **`enter a p 1 -h` saves nothing and exits with 0.** It prints the help, and so does `--help`. `-h` is a likely answer in physics, so a script that enters slips has to put `--` first.
5. **A section can close inside an outage of the room.** With a 1-minute p and `--allowance 0s`, three of four terminals die at 50, 55 and 60. The first is back at 67, before the outage is noticed, and gets `ERR closed`. The outage is then listed from 50, but those 10 s stay `not-restored`.
6. **`answers` runs out of memory long before saving does.** With `STET_MEMORY=96M`, it failed at 700,000 one-letter answers, when the data filled about a quarter of the limit, and said only "it closed the connection". It worked after a restart with more memory. When the data is near the limit, answers get `try_again` while the clocks run on.
7. **The room's rule has edges.** All four terminals silent for 15 s are charged for it. If they die at 10, 40, 70 and 100, the first pays for 60 s. If two of eight leave at 5, five finish at 20 and the last dies at 30, all three clocks stop with no limit.
8. **A flood of wrong codes keeps students out.** At 2,000 a second, with 1,024 descriptors, 39 of 57 right sign-ins were dropped. A terminal that was already signed in wasn't affected.
