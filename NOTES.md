# Notes

## Open questions
SPEC.md is a brief, so these were decided without the owner.

- **Where do events come from?** No phone system is named. The board follows a file of JSON lines, in a format of its own (README.md), so a real phone system needs an adapter.
- **What is "promptly"?** Within 30 seconds of waiting, unless `--target` says otherwise. An abandoned call counts against the share, however short its wait.
- **Is a speaker who's on a call "on duty"?** Yes: on duty means signed in and not on a break. One agent may be the speaker on duty for several languages.
- **May the only speaker of a language ever take a break?** The board never recommends it. It says why, and leaves the decision to the supervisor.
- **Should the break queue survive a restart?** It doesn't. The board writes no file, so the supervisor queues the requests again.

## Rules that must always hold
1. An agent is never counted as covering two calls at once, or a call in a language that they don't speak.
2. A caller is shown as uncovered only if the free agents can't cover them as well as those who have waited longer.
3. A transferred caller keeps the wait that they've built up.
4. Even if everyone who's told to go leaves at once, each language that had a speaker on duty still has one.
5. Nobody is told to go if that would leave a waiting caller uncovered.
6. Each call counts once in the figures, however often it's transferred.
7. Nobody is told to go while the feed can't be read.
