# Reviews

## 2027-01-09, after `WORKED` was added

### Bug: once a fast clock has been set back, later restarts spoil later games

Seen by running the real `main` on the simulated clock, with the helpers and the cellar of src/main.tests (`move_clock`, `restart`, `wait`).

**Input.**
1. The machine's clock is 2 hours fast when the server starts. Send `START cellar A` and `STOP cellar`.
2. Set the clock right, and restart the server while no game is going on. The clock is never touched again.
3. 20 hours later, send `START cellar B`. The diary is solved at 5:00, and the portrait at 15:00.
4. At 25:00 the power fails, and the server is back at once. The safe, which needs those two, sends `solved` with an age of `5s`.

**The right answer.** B is still at 25:00, and the safe is solved in 9:55, as in the same run with a clock that was never wrong. README.md and rule 5 say that a correction takes effect at the next restart, and spoils only a game that's then going on. There was none.

**What it did.** The correction didn't take effect: B's `STARTED` is 2 hours late. At the second restart B's clock went back from 25:00 to 15:00, and the safe shows as `bypassed, without portrait` at 14:55. No reply warned of it. NOTES.md does say that the server's time is never earlier than the latest saved event, but not that a later game loses its time.

### For the owner to decide

README.md or NOTES.md names each of these, or a test expects it, so I don't count them as bugs. Each gives a wrong figure with no warning on the page. They're in the order of their harm, and all use README.md's cellar.

1. **A used-up quota loses a real solution.** The diary's prop chatters `solved` twice a second for half an hour, before a game that starts in the same hour of the clock. The team's own solution gets `ERR full`. So the diary is `unfinished` after 60:00, and the clock is `bypassed, without diary`. The host can't enter the solution, only skip the puzzle.
2. **The quota makes `WORKED` depend on the order of datagrams,** which the ticket rules out. One touch at 1:00, 3,600 more from 10:00 in the same hour, and a solution at 45:00 give `44:00`. Sent last to first, they give `35:00`.
3. **A stalled server invents a shortcut, though the props do all that they should.** I paused the process for 4 s. The diary was solved as the pause began, and sent again each second with its new age. The clock was solved 3 s later. The diary got the time at which its first copy was read, its better copies were ignored, and the clock is `bypassed, without diary`.
4. **A hint is blamed when the host skips its puzzle.** A hint for the door at 19:00 and `SKIP cellar door` at 20:00 give `ignored`, which a report counts as leading nowhere. The team had one minute of a 5m window. A hint for the vent at that same moment is `undecided`. README.md called both undecided, and I've corrected it to what's proved and tested.
5. **Striking a `START` can give one team's escape to another.** Ann is stopped at 10:00. Bob starts 90 minutes later, is stopped and resumed, and opens the door. Once Bob's `START` is struck, Ann has `escaped` at 39:00.
6. **A backdated `START` can be let out by the last team's skip.** After `AGO 50m START cellar Ann`, `AGO 30m STOP cellar`, `AGO 20m SKIP cellar door` and `AGO 25m START cellar Bob`, Ann is `stopped` and Bob is `let-out` at 5:00.

### What else I tried, on the built server, and found right

- 2,205 random games in 250 random rooms, with stops, resets, skips, strikes, restores and voids. The statuses and the tables of puzzles in `GAME` and `REPORT` matched a model of my own.
- Empty, oversized and malformed datagrams, the limits of ages, numbers and hints, emoji, right-to-left and control characters, and a command or a design that's cut off.
- 24 consoles at once, 600 silent strangers, wrong tokens and keys, and a second server on the same data, also through a link.
- 120,000 touches across 11 kills and restarts. Each counted once. With a data file cut short or removed, the server either lost nothing or exited with code 4.
- 100 puzzles with 4 KB of routes each, a week of a stuck reset sensor, and 3,000 games with 15 million touches, whose report took 3 s and 220 MB.

## 2027-01-09, a second review of the same code

I looked where the review above didn't, all on the built server, and found no new bug. The code hasn't changed, so its bug is still open.

### For the owner to decide

README.md or NOTES.md names each of these, so I don't count them as bugs. Each gives a misleading figure with no warning. They're in the order of their harm, and all use README.md's cellar.

1. **Two events of one moment give figures that depend on the order of their datagrams.** The tests have exact ties, but on the built server the datagram that's read second is the later event. I sent each pair back to back with the same age, 50 times in each order, and each order always gave the same answer.
   - The diary's `touch` and then its `solved` give a `WORKED` of `0:00`, and the other order gives `-`. The ticket asks for `0:00`, in whatever order they arrive.
   - The safe's `solved` and then the door's give two solutions. The other order gives a door that's `bypassed, without safe`, and a safe that's `unfinished`. NOTES.md says that a solution at the same moment as its last clue is no bypass, but a prop has no way to say that the moment was the same.
2. **An unused alternative hides a bottleneck, and looks like a hard puzzle.** A team touches the vent once at 4:00, opens the safe at 10:00, and is stuck at the door for 50 minutes. `REPORT` lists no bottleneck, since the vent is still open. The vent has a `MEDIAN` of `57:00+` and a `WORKED` of `56:00+`, which README.md says to read as "it needs to be easier".
3. **A prop that's left with its old name is told `OK`, and ignored.** Version 2 renames `diary` to `journal`, and the prop still sends `diary`. In a game of version 2 the journal is `unfinished`, and the clock is `bypassed, without journal`. `LOG` has `solved diary` with no note, as if it counted.
4. **A puzzle that's solved in a stop becomes a shortcut for the next one.** The diary is solved during a 2-minute stop, as when staff free a jammed lock, and the host resumes. The diary is `unfinished` for the rest of the game, and the clock is `bypassed, without diary`. Only `LOG` shows why, and README.md doesn't tell the host to skip such a puzzle.

One blemish: from 1,000 games, a report's first line writes its counts in two ways, as in `Version 1, 1,892 games, 1892 stopped`.

### What else I tried, and found right

- 1,081 random games in 300 rooms of up to three versions, told out of order. I compared what the first review's model left out with a model of my own: stretches, 3,049 hints' verdicts, early touches, logs' readings and notes, and a report's shortcuts, bottlenecks and hints. One verdict differed, where my input had a window end within a millisecond of the time limit. `SHOW`'s answer, sent back, never made a new version.
- Data written by the builds at 2776632, 88049f4 and 4132bb9, after a kill and after a clean stop. Every earlier figure was as it had been, an old id was still known, and old entries could be struck and restored.
- Six hosts starting, resuming and stopping games in one room while six consoles read it, for 95,000 requests.
- Writes that fail and then work again, and the data folder replaced while in use. No event was acknowledged meanwhile, and none that had been was lost.
- 15 million resets after a game's end. A host's command there took 4 s and 1.3 GB, and events that another room sent meanwhile kept their right times.
- CRLF, a half-closed connection, a pause of two minutes inside a design or a line, a port that's taken, and empty tokens and keys.
