# Notes

## Open questions
SPEC.md is a brief, so these were decided without the owner.

- **Where do events come from?** No phone system is named. The board follows a file of JSON lines, in a format of its own (README.md), so a real phone system needs an adapter.
- **What is "promptly"?** Within 30 seconds of waiting, unless `--target` says otherwise. An abandoned call counts against the share, however short its wait.
- **Is a speaker who's on a call "on duty"?** Yes: on duty means signed in and not on a break. One agent may be the speaker on duty for several languages.
- **May the only speaker of a language ever take a break?** The board never recommends it. It says why, and leaves the decision to the supervisor.
- **What if an agent answers a call while they have another?** They have both, as if the first were on hold. So if the feed loses a `hang_up`, the agent shows as on a call until it's set aside. That errs toward keeping them from a break, but their request also holds up those behind it.
- **Does signing out end an agent's call?** For the agent, yes. So if a phone signs out and in again during a call, its agent counts as free while they're talking. The alternative is to keep them busy until the `hang_up`, and then nothing would clear a lost one.
- **Should the board remember anything when the feed is rotated or edited?** It doesn't, so a new file has to restate the room (README.md). An edit in place is noticed only if it changes, moves or removes some of the last 256 bytes that were read, and otherwise takes a restart. The alternatives are to carry the state over to a new file, and to reread the whole file whenever it changes.
- **Should the break queue survive a restart?** It doesn't. The board writes no file, so the supervisor queues the requests again.

## Rules that must always hold
1. An agent is never counted as covering two calls at once, or a call in a language that they don't speak.
2. A caller is shown as uncovered only if the free agents can't cover them as well as those who have waited longer.
3. A transferred caller keeps the wait that they've built up.
4. If everyone who's sent or told to go leaves at once, no GO NOW has left a staffed language without a speaker.
5. Nobody is told to go if that would leave a waiting caller uncovered.
6. Each call counts once in the figures, however often it's transferred. Setting a call aside never counts it twice, or shortens the wait of a caller who turns out to be real.
7. Nobody is told to go while the feed can't be read, or its last event is 30 minutes old or more.
8. Each request in the queue is from a different agent, who's on duty.
9. A key never acts on an agent whom the supervisor didn't see selected.

## Other rules
Calls and figures
- A wait is all of a caller's time in queues. Time spent talking before a transfer isn't part of it.
- A call counts in its last language, at the time that it was last answered or was abandoned. While a transferred caller waits again, they count only as waiting.
- The prompt share is rounded down. A wait of exactly the target is prompt.
- Languages with uncovered callers are listed first.
- Callers with equal waits are covered in order of their calls' labels.
- A call that's known only from its `answer` is set aside like any other. A call stays set aside, and is counted on the screen, until another event names it or the feed is replaced.

Breaks
- Requests are booked in order. A later one goes first only if it doesn't delay an earlier one, and an agent who's held by a call or by callers keeps their turn.
- A break is due to end after the length that was requested, or the usual length if there was no request or the board has been restarted since.
- Someone who's late back doesn't count as cover until the feed reports them back. A request that has only late cover for a language keeps its turn, and if other breaks are in its way too, it shows when those will be over.
- Signing out cancels a request.
- A sent agent is listed as on a break, and as late back once its length has passed. `ready`, `wrap_up` and `sign_in` leave them sent. When the feed reports the break, its length counts from that report.
- Each list starts with its first row selected. An agent who signs out and back in between two reads of the feed never leaves the list, and stays selected.
- The queue shows each name whole. The agents' list shows names of up to 16 columns whole, and gives up room for their languages to do so. Longer names, and languages, are cut to fit.

The feed
- Events apply in the file's order, whatever their times. A line counts once its newline is written.
- The last event is the last line that could be parsed, even if it names an unknown call or agent. Its age is in yellow from five minutes.
- Bad lines are counted on the screen, but don't stop the advice.
- Names of agents and languages are compared exactly, so "spanish" isn't "Spanish".
- Signing in again changes only an agent's languages. Answering a call that another agent has takes it over.
- An agent on a call isn't free until it ends, is transferred, is taken over or is set aside, even if they report `ready`. If they've answered several, that goes for each. Signing out clears an agent's calls.
- An event about an unknown call or agent is a bad line, but the rest of it applies: the agent who answered is busy, the caller who was answered stops waiting, and a transferred caller starts waiting. A second `call` for one in progress is ignored, unless the first was lost by then.
- If the file is replaced, cut or rewritten, the board starts again from its first line, with an empty break queue. Its figures start again too.
