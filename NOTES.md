# Notes

## Rules that must always hold
1. A puzzle's clock never starts before its prerequisites are met. That goes for `WORKED` too.
2. A puzzle that's solved early is reported as a bypass, and never as a solving time.
3. Staff resetting the room never count as players, unless the host strikes the reset or the stop. Nothing that a prop says while the clock stands still becomes a solution, or ends a game.
4. Unfinished puzzles stay in the figures as unfinished, unless the host voids their game or strikes its `START`.
5. An event that was acknowledged is never lost. Unless it's struck, it counts once, at the time that it happened, however late, however often and in whatever order the datagrams arrive. Every figure, including `WORKED`, goes by the events that were accepted, at the times that they were saved with.
6. A correction of the machine's clock spoils only a game that's going on at the next restart. One that starts after that restart keeps its right times, and comes after the games before it.
7. A game is judged by the design that was in use when it started, unless the host named another, and its version never changes.
8. A new `START` never takes playing time or an escape from another game. Restoring a struck one may.
9. No event counts in two games.
10. A struck entry has no effect on any game's figures. It's never erased, and restoring it undoes the strike exactly.
11. A correction that was answered `OK` survives a crash.
12. An entry's number is unique on the server, and never changes.
13. While a game is playing, at least one open puzzle is needed.

## Other rules

### Playing
- Only a puzzle's first solution or skip counts, and a reset doesn't take it back. Either one unlocks what follows, even if it's a bypass, and a touch after it isn't early.
- Bypassing the exit is an escape, and skipping it ends the game as `let-out`.
- Any solution by the team before the game's end shows that staff hadn't left that puzzle open, even one after the host's `SKIP`. The puzzle is then skipped at that `SKIP`, and not at the `RESUME`.
- The host may give a hint or skip a puzzle while the clock is stopped. Those keep their order, though they all show one time. They and `RESUME` are refused once the game is over.
- A game ignores the touches, solutions, hints and skips of a puzzle that isn't in its version, though its log lists those that are entries. Any reset stops it. A prop's event is accepted if any version of the room has had its puzzle.

### Events of one moment
The host's commands and props' resets take effect first, in the order that they were told, and then touches and solutions, however late any of them arrived. So a touch at the moment of a skip starts no `WORKED`, and a reset at the moment of staff's solution doesn't undo it.

But a puzzle is finished, and what it unlocks is solvable, for the whole moment of its solution or skip. So a hint at that moment is late, and a solution at the moment of its last clue is no bypass, though any earlier one is.

A touch at the very moment that its puzzle is solved or stops being needed is still in time. So is anything at the very moment that the exit is finished or a hint's window ends, and a skip then doesn't cut that window short. What comes at the very moment of the time limit is too late. A log's `over` goes by the same.

### Backdating and corrections
- A backdated command goes to the game that had last started by then. So a backdated `START` takes the hints and skips from after its moment, up to the next game. Its game ends as `stopped` when that one begins, if it isn't over by then.
- Only a `START` with an age above zero may come before another game. `AGO 0s START` still gets its version as a backdated one does.
- A later `RESUME` doesn't stand in a backdated `START`'s way if the game before was already over.
- A version is in use from the very moment that its last line is read, and sending it again while it's the latest doesn't change that. Versions from before the server kept their times count as having been there all along.
- Entries' numbers have gaps, and follow the order in which they were told. One from before a room's first game is in no log, though it can be struck or restored by its number.
- A void game whose `START` is struck reads `struck`, is left out once, and is still void when it's restored.

### The server
- An event takes its time from the first copy that's saved. A later datagram with its id is a copy if it has the same signal and a time within a minute of that. Striking it frees neither its id nor its share of the quota.
- A datagram gets no reply if it isn't six words with a valid id, if it's over 512 bytes, or if it can't be saved.
- A report groups hints by their puzzle and exact words, with runs of spaces made one.
- The server's time is set from the machine's clock at startup, and ignores changes to that clock while it runs. It's never earlier than the latest saved event or design, so it may lead that clock, and the lead never shrinks. `STARTED` and a log's `TIME` leave out the lead that each entry was told with.
- Any console token may do everything. A wrong token, an unknown command or a line of over 4,096 bytes closes the connection, and so does a day of silence.
- The quotas are 100 puzzles in a room, 24 hours for a time limit or a hint window, 30 days for an age, 500 bytes for a hint or a team's name, 10,000 versions of designs in all, and 3,600 of each signal from one puzzle in each hour of the server's time.
