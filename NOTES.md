# Notes

## Open questions
None.

## Rules that must always hold
1. An agent is never counted as covering two calls at once, or a call in a language that they don't speak.
2. A caller is shown as uncovered only if the free agents can't cover them as well as those who have waited longer.
3. A transferred caller keeps the wait that they've built up.
4. If everyone who's sent or told to go leaves at once, no GO NOW has left a staffed language without a speaker.
5. Nobody is told to go if that would leave a waiting caller uncovered.
6. Each call counts once in the figures, however often it's transferred. Setting a call aside never counts it twice, or shortens the wait of a caller who turns out to be real.
7. Nobody is told to go while the feed can't be read, or once 30 minutes have passed since its last event's date or since the board read that event.
8. Each request in the queue is from a different agent, who's on duty.
9. A key never acts on an agent whom the supervisor didn't see selected.
10. If everyone who's told to go leaves at once, each language has as many places filled as before.
11. An agent never fills two places, or one in a language that they don't speak.
12. If nothing has happened in between, `x` and then `u` leave the queue just as it was.
13. `u` never removes another request, reorders the others, changes their lengths, or unsends them.
14. The two minutes that a break may run into an earlier request's never let a GO NOW break rule 4, 5 or 10.
15. No GO NOW relies on a colleague who's absent or on a break.

## Other rules
Calls and figures
- A wait is all of a caller's time in queues. Time spent talking before a transfer isn't part of it.
- A call counts in its last language, at the time that it was last answered or was abandoned. While a transferred caller waits again, they count only as waiting.
- The prompt share is rounded down. A wait of exactly the target, which is 30 seconds by default, is prompt. An abandoned call counts against the share, however short its wait.
- Languages with uncovered callers are listed first, then those with empty places, then the rest. Each group is in order of name.
- Callers with equal waits are covered in order of their calls' labels.
- A call that's known only from its `answer` is set aside like any other. A call stays set aside, and is counted on the screen, until an event brings it back, ends it or replaces it, or the file is replaced.

Breaks
- On duty means signed in, and not absent or on a break, even if on a call. One agent may be the speaker on duty for several languages.
- A break is never recommended for the only speaker of a language. The board says why, and leaves the decision to the supervisor.
- Requests are booked in order. A later one goes first only if it doesn't delay an earlier one, apart from README.md's two minutes, and an agent who's held by a call or by callers keeps their turn.
- A request that's held only by a call, by callers or by someone who's late is booked from now, so it gets the two minutes too.
- A break is due to end after the length that was requested, or the usual length if there was no request or the board has been restarted since.
- Someone who's late back doesn't count as cover until the feed reports them back. A request that has only late cover for a language keeps its turn, and if other breaks are in its way too, it shows when those will be over.
- Signing out cancels a request.
- The board writes no file, so a restart empties the queue, and forgets who was sent.
- A sent agent is listed as on a break, and as late back once its length has passed. `ready`, `wrap_up` and `sign_in` leave them sent. When the feed reports the break, its length counts from that report.

Undo
- `u` restores a request as it was, or not at all, so a sent one never comes back as an ordinary one.
- A refused `u` isn't used up, so it can be tried again. A request that wasn't sent can come back once its agent is on duty again.
- A colleague who leaves or becomes absent after the `x` may have been told to go because this agent was staying, so rules 4, 5 and 10 can then refuse a sent request. New callers, a new minimum or a silent feed don't refuse it by themselves, as they unsend nobody.
- "The last of the requests that were ahead" goes by the queue's present order. An agent whose request left, and who was queued again, has a new request, which wasn't ahead.
- A request that comes back isn't selected in the queue, even if it was before `x`.
- The help line doesn't list `u`, as it has no room at 80 columns.

Minimums
- A second `--keep` adds to the first, and can't repeat one of its languages.
- A name with a comma or an equals sign, or a space at either end, can be given a minimum only in the table.
- A break must cost no place at any moment of its length, compared with the agent staying. So a colleague who returns to an empty place doesn't let anyone go.
- A request that would cost a place until someone who's late returns keeps its turn. It's forecast as if all who are late were back now, so it shows a time if other breaks would still be in its way, and otherwise "wait".
- The minimum that's named as a reason is one whose place the agent would be filling. If the lack of a speaker holds the break just as long, either may be given.
- The table has its Keep column only while some language has a minimum.

The lists
- Each list starts with its first row selected, which for the table is when it first has the focus. The table shows its selection, and scrolls to follow it, only while it has the focus.
- An agent who signs out and back in between two reads of the feed never leaves the list, and stays selected.
- The queue shows each name whole. The agents' list shows names of up to 16 columns whole, and gives up room for their languages to do so. Longer names, and languages, are cut to fit.

The feed
- The feed is a file of JSON lines, in the format that README.md gives, so a real phone system needs an adapter.
- Events apply in the file's order, whatever their times. A line counts once its newline is written.
- The last event is the last line that could be parsed, even if it names an unknown call or agent. Its age is in yellow from five minutes. The header's age always counts from the event's date, so a feed whose clock is ahead is silent before it shows 30:00.
- Bad lines are counted on the screen, but don't stop the advice. Nor does a last line with no newline.
- Names of agents and languages are compared exactly, so "spanish" isn't "Spanish".
- An agent's last event is the last in the file that names them, even if an earlier line has a later date. An `answer` names its agent even if the call is unknown, but a `hang_up` or `transfer` of their call doesn't.
- An absence that begins and ends between two reads of the feed still takes the agent's request. An event that's dated in the future doesn't, unless they're absent by the board's clock too.
- Answering a call that another agent has takes it over.
- An agent on a call isn't free until it ends, is transferred, is taken over or is set aside, even if they report `ready`. If they've answered several, they keep them all, as if on hold.
- Signing out clears an agent's calls, so one whose phone signs out and in during a call counts as free.
- An event about an unknown call or agent is a bad line, but the rest of it applies: the agent who answered is busy, the caller who was answered stops waiting, and a transferred caller starts waiting. A second `call` for one in progress is ignored, unless the first was lost by then.
- If the file is replaced, cut or rewritten, the board starts again from its first line, with an empty break queue and nobody sent. Its figures start again too, and its last event counts as newly read, but the minimums stay. An edit in place is noticed only if it changes, moves or removes some of the last 256 bytes that were read, and otherwise takes a restart.
