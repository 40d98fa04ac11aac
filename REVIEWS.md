# Reviews

## 2027-01-07, after undo (214813b)
**No bug was found.**

I read all the code but the proof lemmas, and ran the built program in a terminal:
- Undo: twice, in a burst of keys, from each list, into an empty queue, and after a colleague was sent, signed out or dropped a language.
- The feed: cut short, replaced, missing, reached through a link, and swapped for a pipe. Also repeated lines, odd extra fields, a 30 MB line, and dates from year 0 to 9999.
- The screen: long and wide names, control codes, every warning at once at 80x24, sizes from 1x1 to 300x100, the mouse wheel, odd options and time zones, and the demo.
- Size: a feed of 700,000 calls and 500 agents opened in about 2 s. With 400 requests against 40 minimums, a key took about 0.1 s.

### For the owner to decide
I saw each of these, and each could hurt a user. Unless it says otherwise, Ana and Ben are signed in and speak English.

README.md or NOTES.md allows these, worst first:
1. **A replaced feed forgets who was sent.** Send Ana, replace the file with a copy of itself, and queue Ben. He's told GO NOW while she's leaving. The notice that the queue started again lasts 8 seconds, and doesn't name her.
2. **GO NOW outlasts a line that wasn't applied.** Queue Ana. Report Ben's `break` with his name as "ben", or with a Latin-1 byte in a field that's ignored. She's still told GO NOW, above a count of bad lines. If the line just lacks its newline, there's no warning at all.
3. **A space in `--keep` leaves the real language with no minimum.** With `--keep "English=2, Spanish=2"` and two Spanish speakers, one is told GO NOW. The only sign is a second row, " Spanish", at 0/2.
4. **Real callers drop off after two hours.** With two who have waited 2h 1m, the headline says that nobody is waiting, and Ana is told GO NOW. They're counted as set aside. Before the two hours, a lost `hang_up` hides the next caller with that label, whose `call` is a bad line.
5. **Signing out and in during a call makes an agent free.** Ana is told GO NOW while her call is still in progress.
6. **An edit in place can go unnoticed.** Change Ben's "English" to "Spanish" over 256 bytes from the end. Ana is still told GO NOW. A restart is needed.
7. **A colleague who has nothing to do with it can block `u`.** Send Ana, and let two English callers arrive. `x` and `u` put her back. But if Zoe, who speaks only Somali, signs out between those keys, `u` is refused, as Ana is "now needed for English".
8. **A colleague who drops a language doesn't block `u`.** Both also speak Somali. Send Ana, press `x`, and sign Ben in with only English. `u` marks her as sent again, which leaves Somali with nobody.
9. **`u` brings back a break that's been taken.** Queue Ana and press `x`. After her `break` and `ready`, `u` queues her again, with GO NOW.
10. **A restart forgets a break's length.** Ana, 17 minutes into a break of 30, is then shown as late back.

Neither file speaks of these:

11. **A sent request gets no warning when its cover leaves.** Send Ana, and sign Ben out before her `break`. Her request still reads "sent", and the only sign is English's On duty of 0.
12. **The queue can hide its first GO NOW.** At 80x24, queue seven agents in order. From the agents' list, press `f` on the last six, from the bottom up. The queue scrolls to keep its own selection in view, which isn't highlighted, and request 1 is off the top. The table also stays scrolled once you Tab away, so a new shortage shows in the headline but its row doesn't.
13. **Lines that are sent twice count twice.** A call's `call`, `answer` and `hang_up`, repeated with the same times, are two answered calls, with no warning. A `transfer` that's repeated after the `hang_up` is a bad line, but adds a waiting caller.
14. **A call that's dated in the future counts now.** One abandoned 30 days from now is in "the last 15 minutes", and one that arrives then is waiting, at 0:00. The header's warning goes with the next event that's rightly dated.
15. **A repeated notice gets no new time.** Press `u` with nothing to undo, and again 7 seconds later. The notice is gone within a second of that key.

## 2027-01-07, a second look (90ef6a3)
**One bug was found.**

I ran the built program in a terminal, on what the review above left out:
- Figures and advice: 600 random hotlines, with transfers, minimums and late colleagues. I compared the table's counts, in all three periods, with a separate model, and then sent those who were told to go, in a random order. No count was wrong, and no send cost a speaker, a place or a caller's cover. It did turn up 18, below.
- The feed: lost, swapped and torn lines, forms of RFC 3339, whether a bad line's warning shows a call's label, and a link or folder that's changed while in use.
- The terminal: clicks, pasted text, Ctrl-Z, and redirected input and output, even into the feed.

### Bug: lost hang-ups make a long feed take minutes to open
**Input.** A month of the hotline that README.md gives as its large case, with 500 agents and 100,000 calls a day, in which 1% of the calls have lost their `hang_up`. This prints it (933 MB):

    import json, time
    def say(ago, event, **fields):
        at = time.strftime("%FT%TZ", time.gmtime(time.time() - ago))
        print(json.dumps(dict(at=at, event=event, **fields)))
    calls = 3_000_000
    for i in range(500): say(calls, "sign_in", agent=f"A{i}", languages=["English"])
    for i in range(calls):
        ago, call, agent = (calls - i) * 0.864, f"call-{i:07}", f"A{i % 500}"
        say(ago, "call", call=call, language="English")
        say(ago, "answer", call=call, agent=agent)
        if i % 101: say(ago, "hang_up", call=call)
        say(ago, "ready", agent=agent)

**The right answer.** It should open in about 9 seconds, as the same feed does with every `hang_up`. README.md says that a feed can lose one, and it neither limits the file's size nor requires rotating it.

**What it did.** The release build showed nothing for 357 seconds, and then the board, with 29,625 calls set aside. A week of such calls took 2 s with none lost, 12 s with 1%, and 61 s with 5%. When that last file replaced the feed of a running board, the screen froze for about a minute. It still showed the old feed's GO NOW and "last event 0:00 ago", and `q` and Ctrl-C had to wait.

### For the owner to decide
I saw each of these too. They're numbered on from the list above, and start from the same Ana and Ben. The rules in README.md and NOTES.md allow them all. Worst first:

16. **An agent who never signs out is cover for good.** Ben's only event is a `sign_in` three days ago. He's listed as free, and Ana is told GO NOW, with no warning. A lost `hang_up` has a time limit, but a lost `sign_out` has none.
17. **Showing that the feed is alive can invent cover.** README.md suggests repeating a signed-in agent's `sign_in`. If Ben's is repeated just after his `sign_out`, he's free again, and Ana is told GO NOW.
18. **Sending one GO NOW can take away another.** Ana speaks Somali, Ben Somali and English, and Cy English. Queue them in that order: Ana and Cy both say GO NOW. Press `s` on Ana, and within a second Cy reads "from" 30 minutes on, since he'd now delay Ben by that second. `s` on Cy then does nothing, so if he's been told to go, he isn't counted as gone. Ana's `break` does the same. If Cy is sent first, both can go.
19. **A `wrap_up` ends a break.** Ben reports `break` during a call, and its `hang_up` is followed by his `wrap_up`, as a phone might report by itself. He's on duty again, and Ana is told GO NOW.
20. **Two swapped lines give a wrong answer that lasts.** If Ben's `break` is followed by a `ready` dated a second earlier, Ana is told GO NOW, with no warning. If an `answer` comes just before its `call`, there's one bad line, but the caller is shown as waiting while Ben talks to them, and then counts as abandoned.
21. **An agent can be their own cover.** With only "Ana" and "Ana " signed in, the list has two rows that look alike, and Ana is told GO NOW.
22. **A colleague who never returns holds up people who don't need them.** Ana also speaks Somali, and its other speaker began a break a day ago. Queue Ana, then Ben. She reads "wait", and he reads "from" 15 minutes on, which moves with the clock. His reason is "Once English has cover", though she's free and staying.
23. **`x` on a sent request doesn't say that it was sent.** Send Ana, press `x`, and queue Ben. He's told GO NOW while she may be leaving, and the notice is the same as for any cancel. `u` mends it.
