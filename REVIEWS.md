# Reviews

## 2027-01-08, second review, at d1af8d2

**Two bugs found.** Both were seen on the built daemon, in real time. Times are seconds from the start, and the policy is the default unless it's given.

### Bugs

1. **After a stall, an earlier connection can shut out the later one, and overwrite its acknowledged answer.**
   - **Input:** 30 students are signed in, and the daemon gets SIGSTOP at 5. At 10, each opens a connection and sends `SIGNIN STUDENT CODE pc-old`. With no reply, each closes it at 15. At 20, each opens another and sends `SIGNIN STUDENT CODE pc-new`. The daemon gets SIGCONT at 25, and each `pc-new` sends `CHECKIN` at 27.
   - **Right answer:** every `pc-new` keeps its seat. SPEC.md has a reconnection shut out the earlier connection, and README.md says that a request with no reply is safe to send again.
   - **What it did:** some got `OK section p 3600` and then `ERR replaced`, and their report said `last terminal pc-old`. They're out until they sign in again. In five runs, that happened to 3, 0, 1, 0 and 2 students. It also hit 1 of 10 and 11 of 60, but nobody in rooms of 1 or 4.
   - **The lost answer:** send `ANSWER p 1 OLD` straight after the first `SIGNIN`, and `ANSWER p 1 NEW` straight after the second, without waiting for a reply. In each of three runs, one student got `OK` for `NEW`, and `answers` printed `OLD`.
   - **`enter` does it too:** while the daemon was stopped, seven `enter a p N OLD` were started and killed, and then seven `enter a p N NEW` were started. After SIGCONT those all exited with 0, but in one of three runs `answers` printed an `OLD`.
2. **A student whose time has run out still counts toward an outage, so one terminal can be the room.**
   - **Input:** `--allowance 0s`, and one section p of 1 minute, for a and b, with `extra b p 5m`. Both check in every second from 0. a's last check-in is at 10, so a's exam is over at 60. b's last check-in is at 65, and b is back at 150.
   - **Right answer:** no outage, and `OK section p 210`. README.md takes the share among those who haven't finished, as the room was at that last check-in, and needs at least two. At 65, b was alone.
   - **What it did:** `OK section p 295`, with 85 s `restored:room`. The report lists an outage from 0:01:05 to 0:01:31, though it has a finishing at 0:01:00. If a's terminal checks in once at 70, and is told `OK finished`, b gets 210. So does b if its last check-in is at 80.
   - **In a larger room:** with four students like a, two like b, and two who have the extra time and keep working, the two like b get 295. Only two of the four who were still sitting had been cut off.

### For the owner to decide

The first review's list is below. README.md or NOTES.md allows these too:

1. **A restart can stop the clocks of students who walked out, with no limit.** With a 2-minute p, `--allowance 30s` and `--grace 20s`, two of eight leave at 5, and the rest submit at 40. The daemon is restarted at 60. At 200 the room is still out, and one who returns has 91 s left. They get `OK finished` if there's no restart, or if the rest are still sitting. That comes close to breaking rule 9 in NOTES.md.
2. **While the daemon can't save, `report` looks healthy.** With `--silence 3s`, writes failed from 10 to 80. At 70 it said "running for 0:00:09", with everyone `connected` and no outage or warning, while every terminal got `try_again`. The time was restored afterward.
3. **A command that got no answer can take effect later.** With the daemon stopped, `end` gave up after a minute and exited with 1. The exam ended when the daemon resumed. README.md warns of this only for `enter` and `declare`.
4. **A stall just under the silence limit treats students differently.** Five terminals checked in every 5 s, a second apart, and the daemon was stopped for 12 s. Two had 16 or 17 s restored from their own allowance, and three were charged for it.

### Also tried, with nothing wrong

- **Exams:** two in one folder, with names that begin alike, and the first one's connections and codes used in the second. Data from the builds at 8f72d5c and fb2ccac, killed in mid-outage, and then given a declaration and an entry.
- **Connections:** the 10-minute limit, half a line that's finished 10 minutes later, a terminal that stops reading and is replaced with requests still queued, and answers that look like HTTP.
- **Paths:** sockets and data through links, at long paths, at the same path, and on top of the user's own files. An exam's file from a pipe or with a byte order mark, and output to a full disk.
- **Load:** 1.7 million answers from 2,000 terminals, with 32 kills. None that was acknowledged was lost, and memory stayed near 60 MB. With nearly all 2,000 cut off under 2,000 declarations, a reply took 0.15 s at most.

Not tried: another Unix user, a real power cut, and a change of the machine's date. The issue left out the check of what's called proved.

## 2027-01-08, at 55ea603

**No bug found.** All of this was tried on the built daemon, in real time:

- **Input:** choices and names that look like options, the edges of questions and choices, control characters in reasons, broken exam files, and requests that were malformed, pipelined or cut off in mid-line.
- **Clocks:** entries around a deadline, and together with submissions, extra time and declarations. Rooms that die slowly, briefly, or after most students have finished.
- **Crashes and races:** 40 kills and stops while 20 terminals answered and 4 supervisors entered. No acknowledged answer or entry was lost. Also 64 `enter`s at once, 8 s of failing writes, and the previous build's data in mid-exam.
- **Files:** a second daemon on the same data or sockets, and data that was linked, nested, damaged, cut short or replaced in use. Damage is refused, except that a journal cut short after a kill opens with what's left. If the folder is replaced in use, the next second's answers go to the old one, and later ones are refused.
- **Size:** 2,000 terminals with 600,000 answers, 2,000 entries and 2,000 declarations. `answers`, `report`, `end` and a restart each took under a second.

Not tried: another Unix user, a real power cut, and a change of the machine's date.

### For the owner to decide

README.md or NOTES.md allows each of these, but each could hurt a student. The worst come first. Times are seconds from the start, and the policy is the default unless it's given.

1. **A slip that's typed in after its section closes is refused for good.** With a 1-minute p and `--allowance 30s`, a's terminal dies at 10. At 120, `enter a p 2 A` exits with 1, and a declaration doesn't help. SPEC.md asks for this, but the ticket's list of refusals doesn't have it, and such slips still have to be added by hand.
2. **`enter` can say that time has run out when it hasn't.** With a 1-minute p, a's terminal dies at 55 with all of its allowance left. From 60 to 70, `enter a p 2 A` says "a has run out of time in p", and at 65 `extra` says "p has already closed for a". At 71 the same entry works, and the report shows that p never closed. Nothing tells the supervisor to try again.
3. **A terminal's repeat can undo a slip.** a's terminal goes silent at 10, and `enter a p 1 NEW` works at 11. At 30 it's back and sends `ANSWER p 1 OLD`, as README.md tells it to if that request had no reply. `answers` prints `OLD`, while the report lists only `NEW`.
4. **`enter a p 1 -h` saves nothing and exits with 0.** It prints the help, and so does `--help`. `-h` is a likely answer in physics, so a script that enters slips has to put `--` first.
5. **A section can close inside an outage of the room.** With a 1-minute p and `--allowance 0s`, three of four terminals die at 50, 55 and 60. The first is back at 67, before the outage is noticed, and gets `ERR closed`. The outage is then listed from 50, but those 10 s stay `not-restored`.
6. **`answers` runs out of memory long before saving does.** With `STET_MEMORY=96M`, it failed at 700,000 one-letter answers, when the data filled about a quarter of the limit, and said only "it closed the connection". It worked after a restart with more memory. When the data is near the limit, answers get `try_again` while the clocks run on.
7. **The room's rule has edges.** All four terminals silent for 15 s are charged for it. If they die at 10, 40, 70 and 100, the first pays for 60 s. If two of eight leave at 5, five finish at 20 and the last dies at 30, all three clocks stop with no limit.
8. **A flood of wrong codes keeps students out.** At 2,000 a second, with 1,024 descriptors, 39 of 57 right sign-ins were dropped. A terminal that was already signed in wasn't affected.
