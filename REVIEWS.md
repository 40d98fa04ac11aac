# Reviews

## 2027-01-07, after undo (214813b)
**No bug was found.**

I read all the code but the proof lemmas, and ran the built program in a terminal:
- Undo: twice, in a burst of keys, from each list, into an empty queue, and after a colleague was sent, signed out or dropped a language.
- The feed: cut short, replaced, missing, reached through a link, and swapped for a pipe. Also repeated lines, odd extra fields, a 30 MB line, and dates from year 0 to 9999.
- The screen: long and wide names, control codes, every warning at once at 80x24, sizes from 1x1 to 300x100, the mouse wheel, odd options and time zones, and the demo.
- Size: a feed of 700,000 calls and 500 agents opened in about 2 s. With 400 requests against 40 minimums, a key took about 0.1 s.

### For the owner to decide
I saw each of these, and each could hurt a user. Unless it says otherwise, Ana and Ben are signed in and speak English.

README.md or NOTES.md allows these, worst first:
1. **A replaced feed forgets who was sent.** Send Ana, replace the file with a copy of itself, and queue Ben. He's told GO NOW while she's leaving. The notice that the queue started again lasts 8 seconds, and doesn't name her.
2. **GO NOW outlasts a line that wasn't applied.** Queue Ana. Report Ben's `break` with his name as "ben", or with a Latin-1 byte in a field that's ignored. She's still told GO NOW, above a count of bad lines. If the line just lacks its newline, there's no warning at all.
3. **A space in `--keep` leaves the real language with no minimum.** With `--keep "English=2, Spanish=2"` and two Spanish speakers, one is told GO NOW. The only sign is a second row, " Spanish", at 0/2.
4. **Real callers drop off after two hours.** With two who have waited 2h 1m, the headline says that nobody is waiting, and Ana is told GO NOW. They're counted as set aside. Before the two hours, a lost `hang_up` hides the next caller with that label, whose `call` is a bad line.
5. **Signing out and in during a call makes an agent free.** Ana is told GO NOW while her call is still in progress.
6. **An edit in place can go unnoticed.** Change Ben's "English" to "Spanish" over 256 bytes from the end. Ana is still told GO NOW. A restart is needed.
7. **A colleague who has nothing to do with it can block `u`.** Send Ana, and let two English callers arrive. `x` and `u` put her back. But if Zoe, who speaks only Somali, signs out between those keys, `u` is refused, as Ana is "now needed for English".
8. **A colleague who drops a language doesn't block `u`.** Both also speak Somali. Send Ana, press `x`, and sign Ben in with only English. `u` marks her as sent again, which leaves Somali with nobody.
9. **`u` brings back a break that's been taken.** Queue Ana and press `x`. After her `break` and `ready`, `u` queues her again, with GO NOW.
10. **A restart forgets a break's length.** Ana, 17 minutes into a break of 30, is then shown as late back.

Neither file speaks of these:

11. **A sent request gets no warning when its cover leaves.** Send Ana, and sign Ben out before her `break`. Her request still reads "sent", and the only sign is English's On duty of 0.
12. **The queue can hide its first GO NOW.** At 80x24, queue seven agents in order. From the agents' list, press `f` on the last six, from the bottom up. The queue scrolls to keep its own selection in view, which isn't highlighted, and request 1 is off the top. The table also stays scrolled once you Tab away, so a new shortage shows in the headline but its row doesn't.
13. **Lines that are sent twice count twice.** A call's `call`, `answer` and `hang_up`, repeated with the same times, are two answered calls, with no warning. A `transfer` that's repeated after the `hang_up` is a bad line, but adds a waiting caller.
14. **A call that's dated in the future counts now.** One abandoned 30 days from now is in "the last 15 minutes", and one that arrives then is waiting, at 0:00. The header's warning goes with the next event that's rightly dated.
15. **A repeated notice gets no new time.** Press `u` with nothing to undo, and again 7 seconds later. The notice is gone within a second of that key.
