# Notes

## Open questions about the spec
- **What does a reset during a game mean?** Here it means that staff are in the room, so it stops the game until the host resumes it. A prop that restarts itself after a wrong try must send `touch`, and not `reset`.
- **How can staff be told from players before the first reset?** They can't, if a team leaves early and the host doesn't stop the game. The host can put that right afterward with a backdated `STOP`.
- **Is a puzzle that's no longer needed still something to do?** Here it is, since the team can't know that. So an unused alternative stays open and ends as unfinished, and a stretch with it and one other puzzle isn't a bottleneck.
- **When has a hint led nowhere?** Here, when the team doesn't solve its puzzle within the room's hint window, or needs another hint for it first.

## Rules that must always hold
1. A puzzle's clock never starts before its prerequisites are met.
2. A puzzle that's solved early is reported as a bypass, and never as a solving time.
3. Staff resetting the room never count as players.
4. Unfinished puzzles stay in the figures as unfinished.
5. An event that was acknowledged is never lost, and counts once, at the time that it happened, however late or often it arrives.
6. A game is always judged by the design that it was played under.
