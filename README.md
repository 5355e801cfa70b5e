# Where escape teams get stuck

This server shows the designer of an escape room where teams get stuck. You describe which puzzles unlock which. During a game, the room's props report each touch, solution and reset, and the host adds any hints. The server times each puzzle from the moment that it became solvable. It then shows which puzzles held teams up, which were solved without their clues, and which hints led nowhere.

Hosts and designers type commands on a *console*, which is a plain TCP connection. Props send datagrams over UDP.

## Try it

Run these commands in bash, from the top of the project. The lines that begin with `#` are what you should see, though your dates and seconds will differ.

Build the server, and start it on an empty folder. It needs a token for the console, and a key for the props. It also warns that the folder is new and has no backup, which is fine for now.

```bash
stet build
export TOKEN=$(openssl rand -hex 16) PROP_KEY=$(openssl rand -hex 16)
CONSOLE_TOKENS=ann:$TOKEN tmp/main --listen 127.0.0.1:7400 --props 127.0.0.1:7400 --data $(mktemp -d) &
sleep 2
# listening on 127.0.0.1:7400
```

Open a console and sign in. Any line-based client will do, but here bash is the client: `>&3` sends a line, and `head` reads the reply.

```bash
exec 3<>/dev/tcp/127.0.0.1/7400
echo "AUTH $TOKEN" >&3; head -1 <&3
# OK
```

Describe a room. This one is called the cellar, and a team has 60 minutes to get through its door.

```bash
echo "DESIGN cellar 60m 5m
diary
portrait
clock needs diary
safe needs clock and portrait
vent needs portrait
door needs safe or vent and clock
." >&3; head -1 <&3
# OK version 1
```

Start a game. So that there's something to read, say that it started ten minutes ago.

```bash
echo "AGO 10m START cellar The Smiths" >&3; head -1 <&3
# OK game 1 playing 10:00
```

Now play the diary's prop. It says that it was touched eight minutes ago, and solved six minutes ago, and it gives each event an id.

```bash
exec 4<>/dev/udp/127.0.0.1/7400
echo "$PROP_KEY cellar diary touch id-1 8m" >&4; head -1 <&4
# OK id-1
echo "$PROP_KEY cellar diary solved id-2 6m" >&4; head -1 <&4
# OK id-2
```

Read the game. The diary took four minutes, and the team worked on it for two of them. The clock needs the diary, so its time only started then.

```bash
echo "GAME cellar" >&3; head -17 <&3
# OK 16
# GAME  STARTED               VERSION  STATUS   PLAYED  TEAM
#    1  2027-01-09T14:00:00Z        1  playing   10:00  The Smiths
#
# PUZZLE    SOLVABLE  FINISHED  SPENT  WORKED  TOUCHES  EARLY  OUTCOME
# diary         0:00      4:00   4:00    2:00        1      0  solved
# portrait      0:00         -  10:00       -        0      0  unfinished
# clock         4:00         -   6:00       -        0      0  unfinished
# safe             -         -      -       -        0      0  locked
# vent             -         -      -       -        0      0  locked
# door             -         -      -       -        0      0  locked
#
# FROM     TO  OPEN
# 0:00   4:00  diary, portrait
# 4:00  10:00  portrait, clock
#
# AT  PUZZLE  VERDICT  HINT
```

A report adds up many games. Leave your trial out of it, and let [the demo](demo/play.py) tell the server about twelve made-up games and send `REPORT cellar`. Then stop the server.

```bash
echo "VOID cellar 1" >&3; head -1 <&3
# OK game 1 void 10:00
demo/play.py 7400
# Version 1, 12 games, 11 escaped, 1 out-of-time, and 1 left out
#
# PUZZLE         MEDIAN  WORKED  SOLVED  BYPASSED  UNFINISHED  SKIPPED  LOCKED  EARLY
# diary            4:31    0:59      12         0           0        0       0      0
# portrait  13:40-14:09    3:43      10         0           2        0       0      0
# clock            5:20    2:31      12         0           0        0       0      2
# safe            12:49    2:52       6         4           2        0       0      6
# vent           10:54+    6:38       4         0           6        0       2      0
# door      10:14-11:32    2:55      11         0           1        0       0      5
#
# SHORTCUT  GAMES  WITHOUT
# safe          4  portrait
#
# BOTTLENECK  GAMES  AVERAGE  SHARE
# door           12    10:52    31%
# portrait        9     3:47     8%
#
# PUZZLE    GIVEN  HELPED  UNDECIDED  NOWHERE  WHY        HINT
# portrait      6       3          0        3  3 ignored  Look around
# portrait      3       0          2        1  1 ignored  Lift the frame
kill $!
```

Here four teams opened the safe without the portrait, the door held every team up, and half of the hints to look around were ignored. [Read the figures](#read-the-figures) explains each column.

## Run it for a real room

Give `--listen` and `--props` addresses that the consoles and the props can reach, and give `--data` a folder to keep, which is `data` if you leave it out. Read [the known limits](#known-limits) first, above all those on the network and the machine's clock.

`CONSOLE_TOKENS` has `name:token` pairs, separated by commas. `PROP_KEY` is one random word that all props share. The server exits with code 2 if the key is more than one word, or is over 497 bytes, which leaves no room for an event in a datagram's 512.

## Describe a room

A design has a line for each puzzle, and ends with a dot.

    DESIGN cellar 60m 5m
    diary
    portrait
    clock needs diary
    safe needs clock and portrait
    vent needs portrait
    door needs safe or vent and clock  # The last puzzle is the exit.
    .

The first line has the time limit and the *hint window*, which is 5m if it's left out. A puzzle can only need earlier ones. `and` binds tighter than `or`, and there are no parentheses.

Each changed design is a new version, and a game keeps the one that it starts with. A plain `START` gets the latest. A backdated one gets the version that was latest at that moment, or version 1 if the room had none yet. To enter past games under a description that you've since mended, name its version, as in `AGO 2h START cellar@2 Ann`.

A name is 1 to 32 of `a-z`, `0-9`, `-` and `_`. A length of time is a whole number with `ms`, `s`, `m` or `h`.

## Props

A datagram is six words, and the reply is `OK id` once the event is on disk, or `ERR id reason`.

    KEY ROOM PUZZLE touch|solved|reset ID AGE

- `AGE` is how long ago it happened, such as `0s` or `1500ms`, so a prop needs no calendar clock. It's counted back from when the server reads the datagram.
- `ID` is a name that this puzzle's props never use again. A random word chosen at boot, plus a counter, will do.
- Until there's a reply, send it again every second or so, with the same id and its new age.
- A `reset` says that staff are in the room. So a prop that restarts itself after a wrong try must send `touch` instead.
- Any reply is final. The reasons are `key`, `syntax`, `room`, `puzzle`, `full` and `reused`, for an id that was already used for another event.

## The console

A console's first line is `AUTH token`. It can then send a `DESIGN`, or any of these.

| Command | What it does |
|-|-|
| `START room team…` | Starts a game. The one before it has to be over, or stopped and not resumed since. |
| `START room@2 team…` | Starts one under that version of the design. |
| `STOP room` | Stops the game's clock, because the team has left or staff are going in. |
| `RESUME room` | Starts it again, after a `STOP` or a prop's reset. |
| `HINT room puzzle words…` | Records a hint. |
| `SKIP room puzzle` | Lets the team past a puzzle, as when its prop is broken. |
| `AGO 90s …` | Before any of those, says that it happened that long ago. |
| `STRIKE room entry` | Makes games and figures what they'd be without that entry. |
| `RESTORE room entry` | Puts it back. |
| `VOID room game` | Leaves a game out of `REPORT`. |
| `UNVOID room game` | Puts it back. |
| `GAMES room [number]` | Lists 50 games, from that number or the highest back. |
| `GAME room [number]` | Shows a game's puzzles, what was open at every moment, and its hints. |
| `LOG room [number]` | Lists a game's entries, from its `START` until the next game begins. |
| `REPORT room [version]` | Adds up the games of a version, including one that's still going on. Its first line says how many are left out as void or struck. |
| `SHOW room [version]` | Prints a design. |

A host's command is answered like `OK game 3 playing 12:30`, a question with `OK n` and n lines, and a refusal with `ERR word: explanation`.

Games are numbered in the order that they were told. Without a number, `GAME` and `LOG` show the one that started last.

A backdated `START` may come before other games, and its game ends when the next begins, at the latest. It gets `ERR overlap` if the game that had last started by then was playing. It also does if it falls in a stop of that game, by the host or a reset, and that game has a later `RESUME` that isn't struck.

## Put a mistake right

An *entry* is a saved `START`, `STOP`, `RESUME`, `HINT` or `SKIP`, or a prop's solution or reset. `LOG cellar` lists a game's, in the order that they take effect:

    ENTRY  TIME                  CLOCK  NOTE   WHAT
       41  2027-01-09T14:00:00Z   0:00  -      START Ann
       44  2027-01-09T14:05:00Z   5:00  -      solved diary
       45  2027-01-09T14:06:00Z   6:00  -      reset clock
       49  2027-01-09T14:10:00Z   6:00  staff  solved portrait

`CLOCK` never goes past the game's end. `NOTE` is the first that applies of `struck`, `over` (the game had already ended) and `staff` (a solution while the clock stood still).

`STRIKE` and `RESTORE` answer for the game that the entry is in afterward, or with a bare `OK` if there's none. Nothing is erased, so `RESTORE` undoes any strike.

- **A stray reset** stopped Ann's game above. `STRIKE cellar 45` gives her the rest of it.
- **A misfiring prop** said `solved`. Strike that entry, and each repeat of it. If it was the exit, the game goes on, and what was `over` counts.
- **A hint was sent twice.** Strike one of the two.
- **A false `START`.** Strike it, and its game never took place. The entries after it fall to the game before, so send a backdated `RESUME` if that team played on, and see [the limits](#known-limits) if the false game had one. `GAMES` still lists it as `struck`, and `LOG` with its number shows the entry to restore. Restoring it ends the game before there, even if that was playing.
- **A late `START`,** or an early one. Strike it, and send another with the right age, even if other games have been played since. The new game gets the next number.
- **A `RESUME` that was meant as a `START`.** Strike it, and send a backdated `START`.
- **A test run by staff** did take place, so don't strike it. `VOID cellar 7` leaves game 7 out of `REPORT`. Its status reads `void`, and otherwise it's a game like any other.

## Read the figures

**Staff.** Touches and solutions count only while a game's clock runs. It stops at `STOP` and at any prop's `reset`, and the game is over when the exit is finished or the time limit is reached. Every time in the figures is on that clock.

**Left open.** Staff may open a puzzle for the team, as when its lock jams. So one that says `solved` while the clock stands still counts as skipped at the `RESUME` that ends that stop. It doesn't if it's reset later in that stop, if the team solves it afterward, or if it's the exit, since staff may come in by that. With no `RESUME`, nothing is skipped. `LOG` shows just the solution, as `staff`.

**Outcomes.** In each game, a puzzle is one of these:
- *solved*, and timed from when its prerequisites were first met
- *bypassed*, if it was solved before that. It has no solving time, and the shortcut names the clues that were missing from the route that lacked the fewest.
- *unfinished*, if it was solvable and the team didn't solve it
- *skipped* by the host, or left open by staff
- *locked*, if it never became solvable

`SPENT` is how long a puzzle was solvable and not finished, though it may end once the puzzle isn't needed. `EARLY` counts the touches from before a puzzle was solvable.

**Not needed.** A puzzle isn't needed from the moment that every puzzle whose line names it is solvable, finished or itself not needed. So the vent isn't once the safe has opened the way to the door. One that no line names is always needed. If a puzzle that isn't needed is never finished, it stays unfinished or locked, and its `SPENT` and `WORKED` end at that moment. A later touch starts nothing, and if it only became solvable afterward, `SPENT` is `0:00`. If it's finished after all, it's timed like any other. Its touches are counted and its hints judged either way.

**Medians** are the time by which half of the teams that had a puzzle open had solved it. A team that didn't finish, or was let past, counts as needing at least the time that it spent, even if that's `0:00`. So a median can be a range, like `10:14-11:32`, or have no upper end, like `10:54+`.

**`WORKED`** is how long a team worked on a puzzle. In `GAME` it runs from the first touch once the puzzle is solvable, until it's solved or skipped, or else until it isn't needed, to the game's end or to now. It's `-` if no touch started it, as for a prop that can't feel one. An early touch starts nothing, so it's never more than `SPENT`, and a bypassed or locked puzzle has none. In `REPORT` it's the median of those times, worked out and written like `MEDIAN`.

Read it beside a long `MEDIAN`:
- If `WORKED` is much shorter, teams don't find the puzzle, and it needs a better signpost. The portrait above takes them about 14 minutes, and they work on it for `3:43`.
- If it's nearly as long, they find it and can't solve it, and it needs to be easier.

`WORKED` is only over the games in which a touch started it. Those may be fewer than `MEDIAN`'s, so it can even be the longer of the two.

**A bottleneck** is a stretch in which just one of the open puzzles is needed. `GAME` lists all that are open in each stretch, as in `vent (not needed), door (bottleneck)`, and a stretch also ends when one of them stops being needed. `AVERAGE` is over the games that had it, and `SHARE` is of all the time played.

**A hint** gets the first of these verdicts that fits. All but *helped* and *undecided* count as leading nowhere.
- *late*, if its puzzle was already finished
- *followed*, if another hint for the puzzle came within the hint window, before it was finished
- *helped*, if the team solved it within the window, even by a bypass
- *undecided*, if the puzzle was skipped or the game ended before the window did, or the window is still open
- *early*, if the puzzle wasn't solvable when the hint was given
- *tried*, if the team touched it within the window
- *ignored* otherwise

## Known limits

Most of these give a wrong figure with no warning on the page. If a game can't be mended, `VOID` keeps it out of the report.

**A used-up quota can lose a solution, or move `WORKED`.** Each puzzle may send 3,600 touches, 3,600 solutions and 3,600 resets in an hour. The rest get `ERR full`, and only the prop is told. So a prop that keeps sending `solved` can lose the team's real solution. Lost touches can make `WORKED` start late or not at all, depending on the order in which they arrived, and can make a hint that was tried show as ignored. Mend the prop. The host can't enter a solution or a touch, but a backdated `SKIP` unlocks what follows the puzzle.

**A stalled server, or the order of two datagrams of one moment, can invent a shortcut or change `WORKED`.** An age is counted from when the server reads the datagram, so any delay makes the event that much later, and of two that happened together the one that's read second is later. A clue can then seem to be solved after the puzzle that needs it, or a touch after its solution. The host can't change an event's time. A `SKIP` of the clue, backdated to just before that puzzle's solution, removes the shortcut, but the clue then has no solving time.

**A struck `START`'s `RESUME` and escape fall to the game before.** If that game was only stopped, it runs on, and may get the other team's escape. A new `START` in its place then gets `ERR overlap`. So strike those `RESUME`s too, until the new game is there. Say that Cy's `START` is entry 52, and should have been 105 minutes ago, and that Cy's `RESUME` is entry 60:

    STRIKE cellar 52
    STRIKE cellar 60
    AGO 105m START cellar Cy
    RESTORE cellar 60

**A backdated `START` takes a later skip of the exit.** If the last team was let out after that moment, the new team is let out instead. Strike that `SKIP`, and send it again with an age that puts it before the new `START`.

**A prop that sends a renamed puzzle's old name gets `OK`, and its touches and solutions are ignored.** `LOG` still lists its solutions, with no note. The renamed puzzle stays unfinished, and the next one looks bypassed. Rename the prop when you rename the puzzle. For a game that's already played, strike its `START`, and send it again under the old version, as in `AGO 2h START cellar@1 Ann`.

**A prop that staff test looks left open.** If it says `solved` in a stop and sends no `reset`, its puzzle shows as skipped unless the team goes on to solve it. That also starts the clocks of what it unlocks, and can hide a real shortcut. Strike the solution, and each repeat of it.

**Staff look like players until a `STOP` or the first reset.** If a team left early and the host forgot to stop its game, send a backdated `STOP`.

**A command that gets `ERR down` or no reply may still have been saved.** Look at `LOG` before you send it again, or a hint may be recorded twice. `STRIKE`, `RESTORE`, `VOID` and `UNVOID` are safe to repeat.

**Correcting the machine's clock spoils a game that's going on at the next restart,** which is when the correction takes effect. So start the server only once that clock is right, or else restart it between games.
- What was told before the correction keeps its wrong date in `STARTED` and `LOG`, and a spoiled game can't be mended.
- A game that starts after that restart has the right times and dates, through any later restart. It comes after the games before it, even if its `STARTED` reads earlier than theirs.
- For that, the server saves how far it has to stay ahead of a clock that was set back, and exits with code 1 if it can't. It can't know how long it was down, so an age that reaches back past that restart may be off.

**Nothing is encrypted, and guesses of the props' key aren't slowed.** Make the key long, and keep both ports on a network that players can't join.

**A game with millions of events is slow.** A host's command holds up every room's props while it goes through its game's events, and a log is never cut short. If there isn't the memory for one, just that connection is closed. [Size](#size) has the figures. Mend a prop that chatters before it comes to that.

## What's proved, and what's only tested

`stet prove` checks the proofs, and `stet test --scripts` runs the tests.

**These are proved of a game,** given its design and its events:
- Its clock runs from the start, except between a stop or a reset and the next `RESUME`. It ends when the exit is finished or the time is up, and no sooner.
- Up to its end, each of the team's touches and the host's hints counts once, and so does each puzzle's earliest solution or skip. Nothing that a prop says while the clock stands still becomes a solution or ends the game.
- A puzzle's clock starts at the moment that its prerequisites are first met. An earlier solution is a bypass, and a solvable puzzle that's never finished is unfinished.
- What staff left open, what a shortcut lacked, when a puzzle stops being needed, `SPENT`, `WORKED`, the stretches and the hints' verdicts are as [Read the figures](#read-the-figures) says. That leaves out a reset at the very moment of a `RESUME`.
- At every moment of play, at least one open puzzle is needed, in any design that `DESIGN` accepts.

**These are proved of a report:**
- It adds only games of the version that was asked for, and none that's void or struck.
- Adding a game adds each of its outcomes, times, shortcuts, bottlenecks and hints once, however it ended.
- A puzzle's five counts of outcomes are exact. A median's bounds are right, and no wider than they have to be.

**These are proved of the saved data,** if the store does what its authors say:
- No request changes or removes a design, a game or an event. That's also checked on every write.
- Unless it's refused, a prop's event is saved once for its id, at the time that it was read less its age. The reply is `OK` only after the store has taken it.
- A game gets the version that its `START` calls for, and is judged by that one from then on.
- A game only starts if the one before it was over, or was stopped and not resumed later. Finding that game and its resumes is only tested.
- A game is worked out only from saved events that aren't struck. A correction changes only whether one entry is struck, or one game is void.
- No datagram reaches the saved data without the key, and no console without a token.

**The rest is only tested,** much of it against simple models and with simulated crashes, disk faults and races:
- Reading commands, designs and datagrams, and doing what a command says, in the right game and at the right time.
- Which saved events make up a game or a log, and that a report has each of its games just once.
- That no event counts in two games, that a start takes no playing time or escape from another game, and that `RESTORE` undoes a strike exactly.
- That what was acknowledged survives a crash, and that a later game keeps its times after the machine's clock was wrong.
- That `WORKED` doesn't depend on the order of the datagrams, within [the known limits](#known-limits).
- The order of some events of one moment, such as a solution and a skip, or a reset and a `RESUME`.
- The quotas, the counts of early touches, a log's notes, and the pages as they're printed, with `AVERAGE` and `SHARE`.

## Size

Events are kept on disk for good. On a four-core test machine the server took 20,000 events a second. A report on 3,000 games of 100 puzzles took 3 s and under 200 MB, and no prop waited more than 20 ms meanwhile.

A host's command took 0.2 s in a game with 350,000 touches, and 7.5 s and 1.2 GB in one with 8.4 million, which is about the most that the quota allows. A correction took 0.7 s in a game with 2 million solutions, as did a `RESUME` after that many in one stop. That game's log took 5 s and 1.5 GB, and no prop waited more than 0.3 s meanwhile.

The first start on data from before `LOG` indexes the entries, which took under a second for 750,000 events.

## The source

- `main` starts `props` (UDP) and `talk` (TCP, with `protocol`, `commands` and `queries`), which share `state`.
- `design`, `game_clock`, `moves`, `left_open`, `timing`, `unneeded` and `game` work out a game, and `effort`, `stretches`, `hints`, `figures` and `report` draw conclusions. None of them does any input or output.
- `game_view`, `game_log` and `report_view` lay out the answers.
- `src/proofs` has the lemmas of the modules with the same names.
- A module's tests are beside it, and most play in the small room of `study.tests`. `state.tests` and `queries.tests` have the models.
- `main.tests` and `src/scenes` run the real `main` on a simulated machine, and `test/` runs the built server on this page's example and on large inputs.
