# Notes

## Open questions about the spec
- Staff leave a puzzle open, the host resumes and later skips it, and its prop then says `solved`. Has the team solved it afterward? A solution after a skip counts for nothing else, but it does show that the lock was shut. So it's taken as one, and the puzzle is skipped at the host's `SKIP`, and not at the `RESUME`.

## Rules that must always hold
1. A puzzle's clock never starts before its prerequisites are met. That goes for `WORKED` too.
2. A puzzle that's solved early is reported as a bypass, and never as a solving time.
3. Staff resetting the room never count as players, unless the host strikes the reset or the stop.
4. Unfinished puzzles stay in the figures as unfinished, unless the host voids their game or strikes its `START`.
5. An event that was acknowledged is never lost. Unless it's struck, it counts once, at the time that it happened, however late or often it arrives. The limit is that a correction of the machine's clock can't be told from downtime. It takes effect at the next restart, and spoils the times of any game that's then going on. A game that starts after that restart keeps its right times, and comes after the games before it.
6. A game is judged by the design that was in use when it started, unless the host named another, and its version never changes.
7. A new `START` never takes playing time or an escape from another game. Restoring a struck one may.
8. No event counts in two games.
9. A struck entry has no effect on any game's figures. It's never erased, and restoring it undoes the strike exactly.
10. A correction that was answered `OK` survives a crash.
11. An entry's number is unique on the server, and never changes.
12. `WORKED` is the same however late, however often and in whatever order the datagrams arrive. Like every figure, it goes by the events that were accepted, at the times that they were saved with.
13. While a game is playing, at least one open puzzle is needed.
14. Nothing that a prop says while the clock stands still becomes a solution, or ends a game.

## Other rules
- A reset means that staff are in the room, so it stops the game until the host resumes it or strikes the reset. A prop that restarts itself after a wrong try must send `touch`, and not `reset`.
- If a team leaves early and the host forgets `STOP`, staff can't be told from players before the first reset. The host mends that with a backdated `STOP`.
- An unfinished puzzle that only became solvable once it wasn't needed is still in the median, as a team that needed at least `0:00`.
- A hint is judged by its window. It led nowhere if the team had all of that time and didn't solve its puzzle, or needed another hint for it first. A skip at the very end of the window doesn't cut it short.
- Only a puzzle's first solution or skip counts. A reset doesn't take back what the team has solved.
- A bypassed or skipped puzzle unlocks what follows it. Bypassing the exit is an escape, and skipping it ends the game as `let-out`.
- There's no tolerance for a bypass. A solution at the same moment as its last clue isn't one, and any earlier one is, even if a delay on the way is all that made the clue later. It's listed with the route that lacked the fewest clues.
- Of events with the same time, the host's commands and props' resets take effect first, in the order that they were told, and then touches and solutions, however late any of them arrived. So a skip comes before a solution, and a touch or a solution at the very moment of the time limit is staff's, as is one at a stop or a reset unless the host resumed at that same moment. But a puzzle counts as finished from the very moment of its solution or skip, for a hint or another puzzle at that moment too.
- A reset at the very moment of staff's solution comes before it, so the puzzle is still left open. One at the very moment of the `RESUME` undoes that only if it was told first. A solution from after the game's end doesn't undo it.
- A touch stops being early once its puzzle is bypassed or skipped.
- A touch at the very moment that its puzzle becomes solvable starts `WORKED`. One at the very moment of its skip doesn't, since the skip comes first. One at the very moment that the exit is finished, or that its puzzle stops being needed, gives an unfinished puzzle `0:00`.
- The host may give a hint or skip a puzzle while the clock is stopped. Those keep their order, though they all show one time. They and `RESUME` are refused once the game is over.
- A version is in use from the very moment that its last line is read, and sending it again while it's the latest doesn't change that. Versions from before the server kept their times count as having been there all along.
- A backdated command goes to the game that had last started by then. Only a backdated game may start before others. It then ends as `stopped` when the next begins, if it isn't over by then.
- A backdated `START` takes the hints and skips from after its moment, up to the next game, even a skip of the exit. A later `RESUME` only stands in its way if it's unstruck, and belongs to the game before, and that game wasn't over at that moment.
- A touch isn't an entry, so it can't be struck. Entries' numbers have gaps, and follow the order in which they were told.
- An entry from before a room's first game is in no log, though it can be struck or restored by its number.
- In a log, an entry at the very moment that the exit is finished isn't `over`, since it still counts. One at the very moment of the time limit is.
- A hint or a skip that falls to a game whose version lacks its puzzle is in that game's log, and has no effect.
- A void game whose `START` is struck reads `struck`, is left out once, and is still void when it's restored.
- A struck event still uses up its id and its share of the quota.
- A report groups hints by their puzzle and exact words, with runs of spaces made one.
- An event takes its time from the first copy that's saved. A later datagram with its id is a copy if it has the same signal and a time within a minute of that.
- A prop's event is accepted if any version of the room has had its puzzle. A game ignores the touches and solutions of puzzles that aren't in its own version, but any reset stops it.
- A datagram gets no reply if it isn't six words with a valid id, if it's over 512 bytes, or if it can't be saved.
- The server's time is set from the machine's clock at startup, and ignores changes to that clock while it runs. It's never earlier than the latest saved event or design, so it may lead that clock, and the lead never shrinks. `STARTED` and a log's `TIME` leave out the lead that each entry was told with.
- Any console token may do everything. A wrong token, an unknown command or a line of over 4,096 bytes closes the connection, and so does a day of silence.
- The quotas are 100 puzzles in a room, 24 hours for a time limit or a hint window, 30 days for an age, 500 bytes for a hint or a team's name, 10,000 versions of designs in all, and 3,600 of each signal from one puzzle in each hour of the server's time.
- Only the prop is told that it has used up a quota. The figures don't say so.
