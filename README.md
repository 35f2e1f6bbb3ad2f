# boxscore

A storage engine for a basketball game's play-by-play. It keeps the events in a folder, along with
saved totals for each player and each five-player lineup. Those stay equal to a full recomputation
through corrections, kills and power cuts.

## Running it
Build it with `stet release -o out/boxscore`, and put out/ on your PATH.

    boxscore final new
    boxscore final add home lineup Ann Bea Cy Di Eve
    boxscore final add away lineup 4 7 11 23 30
    boxscore final add home made Bea 3 assist Ann
    boxscore final add away made 23 2
    boxscore final insert 4 home sub Fay for Ann    # it was missed, and gets the id 5
    boxscore final add home rebound Fay
    boxscore final lineups

The away basket has moved to the lineup that really allowed it:

    SIDE  LINEUP             PTS   FG   3P   FT  REB  AST  STL  BLK  TO  PF  FOR  AGAINST  +/-
    home  Ann Bea Cy Di Eve    3  1-1  1-1  0-0    0    1    0    0   0   0    3        0   +3
    home  Bea Cy Di Eve Fay    0  0-0  0-0  0-0    1    0    0    0   0   0    0        2   -2
    away  11 23 30 4 7         2  1-1  0-0  0-0    0    0    0    0   0   0    2        3   -1

If it was really Gia who came on, `boxscore final amend 5 home sub Gia for Ann` is refused, since Fay
would rebound from the bench. Correct both events as one change:

    printf 'amend 5 home sub Gia for Ann\namend 6 home rebound Gia\n' | boxscore final apply
    boxscore final check

| `boxscore GAME …` | What it does |
|-|-|
| `new` | Starts a game in the folder GAME |
| `add EVENT` | Records the next event, and prints its id |
| `insert ID EVENT` | Records an event just before that one |
| `amend ID EVENT`, `delete ID` | Replaces or removes an event |
| `apply` | Reads those four from standard input, one a line, and makes all of them or none |
| `events` | Lists the events in order, with their ids |
| `players`, `lineups` | Print the saved totals. FOR and AGAINST are each team's points while they played |
| `check` | Compares the saved totals with a full recomputation |

An EVENT is `home` or `away`, and then one of these. A NAME is one word, or a number.

    lineup NAME NAME NAME NAME NAME      the five who start the game or a period
    sub ENTERING for LEAVING
    made NAME 1|2|3 [assist NAME]        1 is a free throw
    missed NAME 1|2|3
    rebound|steal|block|turnover|foul NAME

It exits with 1 if a change is refused, 2 for bad input, 3 if a file can't be read or written, 4 for
damage or a failed check, and 5 if the command was carried out but couldn't print.

## How it's stored
`events.N` is a log of changes. `head` holds both views, who is on the court, and the size and
checksum of the log's committed part. A change is synced to the log, committed by replacing `head`
in one rename, and only then acknowledged. Readers ignore whatever `head` doesn't cover, and the next
writer clears it away. Past 64 corrections, the log is compacted into the next N. Commands on the
same game take turns.

`add`, `players` and `lineups` read no past events. A correction reads the log, but only counts again
from the first changed event until, after the last, the same ten are on the court as before. On a
game of a million events, `add` took 2 ms, a correction 0.3 to 1 s, and `check` 0.5 s. Each
correction in a batch searches the game, so a thousand early ones took 7 s there.

## What's proved, and what's tested
Proved, for every game:
- If the totals equal a full recomputation, they still do after any addition or correction. What
  each event is worth is defined in src/stats.stet.
- From such totals, a new version of the game is accepted exactly when every play and assist is by
  someone on the court, with both lineups known, and every substitution swaps a player who is on for
  one who is off. A refusal leaves the totals alone.
- In such a game, no event changes a total of a player who is off the court, or of a lineup that has
  one. No total is negative, and the points that a lineup scores are allowed by the one that it faces.
- The comparison that `check` makes finds nothing exactly when the game is legal, and the totals and
  the court are right.
- A change reaches the log only once it's accepted, `head` is replaced only once the log is synced,
  and the store reports a change as made only once `head` is saved.
- The store doesn't read the log to add events at the end, or to give the totals.

Only tested:
- That the files read back as the game that was committed, and that this order of writes survives
  failures. A simulated disk tries a kill, a power cut and an error at each file operation, including
  those of compaction and recovery, and with several commands at once. A script kills the real program.
- Reading commands, giving out ids, passing the right events to the proved code, and printing. Random
  games and corrections are compared with a plain model, which also checks each shot's points.

Checked at run time: the files' checksums, whenever they're read.
