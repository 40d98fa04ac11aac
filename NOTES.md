# Notes

## Rules that must always hold
1. An agent never covers two callers at once or fills two places, and does neither in a language that they don't speak.
2. A caller is shown as uncovered only if the free agents can't cover them as well as those who have waited longer.
3. Transferring a call, or setting it aside, never counts it twice in the figures, or shortens the wait that its caller has built up.
4. If everyone who's sent or told to go leaves at once, no GO NOW has left a staffed language without a speaker, a waiting caller uncovered, or a language with fewer places filled. A colleague who's absent or on a break never counts toward that, and README.md's two minutes make no exception.
5. Nobody is told to go while the feed can't be read, or once 30 minutes have passed since its last event's date or since the board read that event.
6. Each request in the queue is from a different agent, who's on duty.
7. A key never acts on an agent whom the supervisor didn't see selected.
8. If nothing has happened in between, `x` and then `u` leave the queue just as it was. Whatever has happened, `u` never removes another request, reorders the others, changes their lengths, or unsends them.

## Other rules
These are the ones that neither SPEC.md nor README.md gives.

### Calls and figures
- A wait is all of a caller's time in queues. Time spent talking before a transfer isn't part of it.
- A call counts in its last language, at the time that it was last answered or was abandoned. If that's in the future, it counts in every period. While a transferred caller waits again, they count only as waiting.
- The prompt share is rounded down. A wait of exactly the target is prompt. An abandoned call counts against the share, however short its wait.
- Callers with equal waits are covered in order of their calls' labels.
- Answering a call that another agent has takes it over.
- An agent on a call isn't free until it ends, is transferred, is taken over or is set aside, and they've reported `ready`. If they've answered several, they keep them all, as if on hold.
- Signing out clears an agent's calls, so one whose phone signs out and in during a call counts as free.

### Lost calls
- A lost caller isn't counted as abandoned, and a lost call that counted as answered still does. One that's known only from its `answer` is set aside like any other.
- The screen counts the calls that are set aside. Each stays so until an event brings it back, ends it or replaces it, or the file is replaced.
- A later `answer`, `transfer` or `hang_up` is about that same call, with its whole wait.
- A second `call` for one in progress is ignored, and doesn't put off its being lost. But if it's dated when the first was already lost, it's a new caller who replaces it.

### Absent agents
- The time until an agent is absent counts from the date of their last event. That's the last in the file that names them, even if an earlier line has a later date. An `answer` names its agent even if the call is unknown, but a `hang_up` or `transfer` of their call doesn't.
- An absent agent stays in the agents' list, as "absent". The next event that names them brings them back as they were, without their request, and then applies as usual.
- An absence that begins and ends between two reads of the feed still takes the agent's request. An event that's dated in the future doesn't, unless they're absent by the board's clock too.

### Breaks
- One agent may be the speaker on duty for several languages.
- Requests are booked in order. A later one goes first only if it doesn't delay an earlier one, apart from the two minutes, and an agent who's held by a call or by callers keeps their turn.
- Only a break that's booked from now gets the two minutes. That includes a request that's held only by a call, by callers or by someone who's late. Cover at this moment is checked in full, however short the break. The earlier requests' times move once it's sent or the feed reports it.
- A break is due to end after the length that was requested, or the usual length if there was no request or the board has been restarted since.
- `-` does nothing to a break of five minutes or less.
- Someone who's late back doesn't count as cover, or fill a place, until the feed reports them back. A request that has only late cover, for a language or for a place, keeps its turn. It shows a time if other breaks are in its way too, and otherwise "wait". For a place, that's forecast as if all who are late were back now.
- Signing out cancels a request.
- A sent agent is on a break in the list, the figures and the places, and is late back once its length has passed. `ready`, `wrap_up` and `sign_in` leave them sent. When the feed reports the break, its length counts from that report.

### Undo
- `u` undoes the last `x`, once, with no time limit, whichever list has the focus. A replaced feed leaves nothing to undo.
- The request comes back as it was, or not at all. It has its length, and if it was sent, it's sent again with the same time due back.
- It goes just behind the last, in the queue's present order, of the requests that were ahead of it and haven't left since, or else first. An agent whose request left, and who was queued again, has a new request, which wasn't ahead.
- `u` is refused while the agent is signed out, absent, on a break or in the queue again. A refused `u` isn't used up, so it can be tried again.
- A sent request is also refused if its agent has since answered a call or been off duty.
- It's refused too if a colleague has since been sent, gone off duty or become absent, and its agent is now needed as a language's last speaker, for a place or for a waiting caller. New callers, a new minimum or a silent feed don't refuse it by themselves.

### Minimums
- As many places are filled as possible. If some must stay empty, every language's first place is preferred, then every second place, and so on, with ties by name. Places don't limit which callers an agent covers.
- A break must cost no place at any moment of its length, compared with the agent staying. So a shortage doesn't hold an agent whose leaving costs no place, and a colleague who returns to an empty place doesn't let anyone go.
- When a minimum holds a break, the reason names one whose place the agent would be filling. If the lack of a speaker holds the break just as long, either may be given.
- `>` and `<` change a minimum by one, between none and 99. That takes effect at once, but unsends nobody.
- `--keep` ignores spaces around a name or a number. A second `--keep` adds to the first, and can't repeat one of its languages.
- A name with a comma or an equals sign, or a space at either end, can be given a minimum only in the table.

### The screen
- From 30 rows, the totals are in large numerals. The times of breaks are rounded up to the minute.
- The last event's age is in yellow from five minutes. It counts from the event's date, so a feed whose clock is ahead is silent before it shows 30:00.
- Languages with uncovered callers are listed first, then those with empty places, then the rest. Each group is in order of name.
- A language with a minimum always has a row, so a misspelled one shows up with no places filled. The Keep column is there only while some language has a minimum, and is yellow where places are empty.
- Each list starts with its first row selected, which for the table is when it first has the focus. The table shows its selection, and scrolls to follow it, only while it has the focus.
- If the selected agent, request or language leaves its list, nothing there is selected, even if `u` brings it back, and the keys that act on a selection do nothing. The next move in that list selects its first row.
- An agent who signs out and back in between two reads of the feed never leaves the list, and stays selected.
- The queue shows each name whole. The agents' list shows names of up to 16 columns whole, and gives up room for their languages to do so. Longer names, and languages, are cut to fit.

### The feed
- The feed is read twice a second. Events apply in the file's order, whatever their times. A line counts once its newline is written, and until then it's ignored.
- The last event is the last line that could be parsed, even if it names an unknown call or agent. After a restart or a replaced file it counts as newly read, so a dead feed whose last event is dated in the future gets up to 30 minutes more.
- An event about an unknown call or agent is a bad line, but the rest of it applies: the agent who answered is busy, the caller who was answered stops waiting, and a transferred caller starts waiting.
- A file that's cut or rewritten counts as replaced, so the board and its figures start again from its first line. An edit in place is noticed only if it changes, moves or removes some of the last 256 bytes that were read, and otherwise takes a restart.
