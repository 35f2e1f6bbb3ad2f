# boxscore

A storage engine for a basketball game's play-by-play. It keeps the events in a folder, along with
saved totals for each player and each five-player lineup. Those stay equal to a full recomputation
through corrections, kills and power cuts.

## Running it
Build it with `stet release -o out/boxscore`, and put out/ on your PATH.

    boxscore final new
    boxscore final add home lineup Ann Bea Cy Di Eve
    boxscore final add away lineup 4 7 11 23 30
    boxscore final add home made Bea 3 assist Ann
    boxscore final add away made 23 2
    boxscore final insert 4 home sub Fay for Ann    # it was missed, and gets the id 5
    boxscore final add home rebound Fay
    boxscore final lineups

The away basket has moved to the lineup that really allowed it:

    SIDE  LINEUP             PTS   FG   3P   FT  REB  AST  STL  BLK  TO  PF  FOR  AGAINST  +/-
    home  Ann Bea Cy Di Eve    3  1-1  1-1  0-0    0    1    0    0   0   0    3        0   +3
    home  Bea Cy Di Eve Fay    0  0-0  0-0  0-0    1    0    0    0   0   0    0        2   -2
    away  11 23 30 4 7         2  1-1  0-0  0-0    0    0    0    0   0   0    2        3   -1

If it was really Gia who came on, `boxscore final amend 5 home sub Gia for Ann` is refused, since Fay
would rebound from the bench. Correct both events as one change:

    printf 'amend 5 home sub Gia for Ann\namend 6 home rebound Gia\n' | boxscore final apply
    boxscore final check

| `boxscore GAME …` | What it does |
|-|-|
| `new` | Starts a game in the folder GAME |
| `add EVENT` | Records the next event, and prints its id |
| `insert ID EVENT` | Records an event just before that one |
| `amend ID EVENT`, `delete ID` | Replaces or removes an event |
| `apply` | Reads those four from standard input, one a line, and makes all of them or none |
| `events` | Lists the events in order, with their ids |
| `players`, `lineups` | Print the saved totals. FOR and AGAINST are each team's points while they played |
| `check` | Compares the saved totals with a full recomputation |

An EVENT is `home` or `away`, and then one of these. A NAME is one word, or a number.

    lineup NAME NAME NAME NAME NAME      the five who start the game or a period
    sub ENTERING for LEAVING
    made NAME 1|2|3 [assist NAME]        1 is a free throw
    missed NAME 1|2|3
    rebound|steal|block|turnover|foul NAME

It exits with 1 if a change is refused, 2 for bad input, 3 if a file can't be read or written, 4 for
damage or a failed check, and 5 if the command was carried out but couldn't print.

## How it's stored
`events.N` is a log of changes. `head` holds both views, who is on the court, and the size and
checksum of the log's committed part. A change is synced to the log, committed by replacing `head`
in one rename, and only then acknowledged. Readers ignore whatever `head` doesn't cover, and the next
writer clears it away. Past 64 corrections, the log is compacted into the next N. Commands on the
same game take turns.

`add`, `players` and `lineups` read no past events. A correction reads the log, but only counts again
from the first changed event until, after the last, the same ten are on the court as before. On a
game of a million events, `add` took 2 ms, a correction 0.3 to 1 s, and `check` 0.5 s. Each
correction in a batch searches the game, so a thousand early ones took 7 s there.

## What's proved, and what's tested
Proved of the totals, for every game:
- If the totals equal a full recomputation, they still do after any addition or correction. What
  each event is worth is defined in src/stats.stet.
- From such totals, a new version of the game is accepted exactly when every play and assist is by
  someone on the court, with both lineups known, and every substitution swaps a player who is on for
  one who is off. A refusal leaves the totals alone.
- In such a game, no event changes a total of a player who is off the court, or of a lineup that has
  one. A basket counts as points scored or allowed for each side's five on the court, and no total
  is negative.
- The comparison that `check` makes finds nothing exactly when the game is legal, and the totals and
  the court are right.

Proved of the store. Call a folder *right* if its log makes the same game as all the changes ever
committed, its totals equal a recomputation of that game, and its ids were given in order from 1.
- A new game's `head` is right. If a commit finds the folder right, the `head` that it saves is right
  for the earlier changes followed by the ones that were asked for, and for the log as it has written
  it. That holds whether it appends or compacts.
- In a right folder, a batch is only refused if it names a missing event or leaves an illegal game.
  A refused batch writes nothing.
- When ids are given in order, none is given twice, even after a delete, and no two events of a game
  share one. An amendment or a delete leaves nothing of the old event, and no change loses another.
- The bytes written to `head` and to the log read back as the same totals and the same game.
- A change reaches the log only once it's accepted, `head` is replaced only once the log is synced,
  and a change is acknowledged only once `head` is saved. Only `new` and a commit write files.
- A log is only written or cut at the end of its committed part. A file is only removed if it has
  the name of one of the game's earlier logs or of its next one, or is a log with nothing committed.
- A command opens the game's folder once, and reaches every file through it. So renaming the folder
  meanwhile can't mix two games.
- `add`, `players`, `lineups` and a batch of additions read the contents of no file but `head`.

Those proofs stop at the calls that read and write files. Each is about one command, and takes it as
given that the files hold what earlier commands wrote. They also assume the standard library's
claims, and Stet's model of a Map.

Only tested:
- That the files do hold that: that this order of writes survives failures, and that the lock keeps
  commands apart. A simulated disk tries a kill, a power cut and an error at each file operation,
  including those of compaction and recovery, with different changes after it, and with several
  commands at once. A script kills the real program.
- That a command goes through when the disk works, that damaged files are reported, and that a new
  log has the game's permissions.
- Reading commands and printing, including the wording of acknowledgments. Random games and
  corrections go through every command, and after each change the answer, the events and the totals
  are compared with a plain model, which also checks each shot's points.

Checked at run time: the files' checksums, whenever they're read.
