# boxscore

boxscore is a command for keeping the score of a basketball game. You record the game as events, such
as shots, fouls and substitutions, and you can correct any of them later. It keeps the events in a
folder, along with totals for each player, each five-player lineup and each period. Those totals stay
equal to a full recomputation through corrections, kills and power cuts.

Build it with `stet release -o out/boxscore`, and put out/ on your PATH. The examples below follow one
game, so run them in order.

## Recording a game
This starts a game in the folder `final`, and records four events. Each `add` prints the id that its
event gets, from 1 up.

    boxscore final new
    boxscore final add home lineup Ann Bea Cy Di Eve
    boxscore final add away lineup 4 7 11 23 30
    boxscore final add home made Bea 3 assist Ann
    boxscore final add away made 23 2

An EVENT is `period TIME`, or `end`, or else `[TIME] home|away` and then one of these. A NAME is one
word, or a number. Times and periods are optional, and "The clock" explains them.

    lineup NAME NAME NAME NAME NAME      the five who start the game or a period
    sub ENTERING for LEAVING
    made NAME 1|2|3 [assist NAME]        1 is a free throw
    missed NAME 1|2|3
    rebound|steal|block|turnover|foul NAME

A play needs both lineups, and whoever makes it or assists it has to be on the court. A substitution
has to swap a player who is on for one who is off. Any change that would break these rules, at any
event of the game, is refused.

## Correcting it
You can `insert`, `amend` or `delete` an event by its id. Suppose that Fay came on for Ann just before
event 4, and you missed it. The substitution gets the id 5, and Fay can then rebound.

    boxscore final insert 4 home sub Fay for Ann
    boxscore final add home rebound Fay

If it was really Gia who came on, `boxscore final amend 5 home sub Gia for Ann` is refused, since Fay
would rebound from the bench. Use `apply` to correct both events as one batch.

    printf 'amend 5 home sub Gia for Ann\namend 6 home rebound Gia\n' | boxscore final apply

Only the game that's left at the end of a batch has to keep the rules. Blank lines and lines that begin
with # are skipped.

## Reading it
`players` and `lineups` print the totals. FOR and AGAINST are each team's points while that player or
lineup was on the court. The away basket has moved to the lineup that really allowed it.

    boxscore final lineups

    SIDE  LINEUP             PTS   FG   3P   FT  REB  AST  STL  BLK  TO  PF  FOR  AGAINST  +/-
    home  Ann Bea Cy Di Eve    3  1-1  1-1  0-0    0    1    0    0   0   0    3        0   +3
    home  Bea Cy Di Eve Gia    0  0-0  0-0  0-0    1    0    0    0   0   0    0        2   -2
    away  11 23 30 4 7         2  1-1  0-0  0-0    0    0    0    0   0   0    2        3   -1

`check` works the totals out again from the events, and compares them with the saved ones.

    boxscore final check

    ok: the views equal a recomputation from 6 events

## Renaming a player
`rename` changes a player's name in every event of one side.

    boxscore final rename home Gia Gina

    renamed Gia to Gina in 2 events

Only the whole name matches. If the new name is already a player's, the two are joined into one, with
their totals, minutes and lineups combined. The old name isn't remembered, so using it again makes a
new player.

A rename is refused if no event of that side has the old name. It's also refused if the two names are
ever on the court together, or one comes on for the other. That refusal gives both names, and the first
event at fault as `events` lists it. `apply` doesn't take a rename.

## The clock
A TIME is what's left in the period, from 0:00 to 99:59. `period TIME` starts the next period with
at least 0:01, and `end` runs the clock down to 0:00 and closes it. An event with no time happens at
the latest reading before it. When the clock runs down, those seconds go to the ten players and two
lineups who were on the court just before.

A game needn't have a clock, and corrections can give it one later.

    boxscore final insert 3 period 10:00
    boxscore final amend 5 6:42 home sub Gina for Ann
    boxscore final add end
    boxscore final score

    SIDE  1  TOTAL
    home  3      3
    away  2      2
    period 1 ended

Once there's a period, `players` and `lineups` have a column MIN, which counts up to the latest
reading. A change is refused, naming the first event at fault, if in the game that it leaves:
- the clock goes up within a period, or runs while a side has no lineup;
- a period starts while another is open;
- an `end`, or an event with a time, is outside a period;
- a play is outside a period, and the game has any period.

## Commands
| `boxscore GAME …` | What it does |
|-|-|
| `new` | Starts a game in the folder GAME |
| `add EVENT` | Records the next event, and prints its id |
| `insert ID EVENT` | Records an event just before that one |
| `amend ID EVENT`, `delete ID` | Replaces or removes an event |
| `apply` | Reads those four from standard input, one a line, and makes all of them or none |
| `rename SIDE OLD NEW` | Changes a player's name in every event of that side, and prints how many changed |
| `events` | Lists the events in order, with their ids |
| `players`, `lineups` | Print the saved totals |
| `score` | Prints each side's saved points by period and in all, and the clock |
| `check` | Compares the saved totals, minutes, period scores and clock with a full recomputation |

A command exits with 1 if a change is refused, 2 for bad input, 3 if a file can't be read or written,
4 for damage or a failed check, and 5 if it was carried out but couldn't print.

## Warnings
A warning is one line on standard error, given only once the change is saved. Standard output and the
exit code are as they would be without it. If a disk error leaves a change in doubt (exit 3), its
warnings end with "(if the change was saved)". There are four, which come in this order.

    boxscore: an old log remains: "final/events.0": the folder isn't empty

A log that a compaction replaced couldn't be removed, for the reason given. The game no longer needs
it, and each later change tries to remove it again.

    boxscore: event 4 had the time 4:00, and now has none

An amendment replaces the whole event, so leaving out its time can move minutes. There's a warning for
each event, in game order, that began with a time before the change and is a home or away event with
none after it. `apply` compares the game before and after the whole batch.

    boxscore: 8 was already a player; events that named 7: 2 3 4

A rename joined two players, since an event of that side already had the new name. Renaming back won't
part them, so it lists every event that it changed, in game order, for you to amend if it was a mistake.

    boxscore: the log wasn't compacted, because events.2 is in the way

Compacting `events.N` would make the name `events.N+2` the game's, and a file or folder of yours has
it. Every correction and rename warns until you move it, and the next one then compacts the log.
Meanwhile the log grows, and commands that read it get slower.

## How it's stored
`events.N` is a log of changes. `head` holds the totals, who is on the court, the clock, and the size
and checksum of the log's committed part. A change is synced to the log, committed by replacing `head`
in one step, and only then acknowledged. Readers ignore whatever `head` doesn't cover, and the next
writer clears it away. Past 64 corrections the log is *compacted*, which means that the game as it
stands is written to the next N. Commands on the same game take turns.

`add`, `players`, `lineups` and `score` read no past events. A correction reads the log, but only
counts again from the first changed event until, after the last, the same ten are on the court as
before and the clock agrees. On a game of a million events, `add` took 5 ms, a correction 0.4 to 2 s,
and `check` 0.8 s. With 125,000 periods, whose scores are all in `head`, `add` took 0.1 s. Each
correction in a batch searches the game, so a thousand early ones took 14 s there. A rename is saved
as a batch of amendments, but needs no searches, and one of 750,000 events took 1.5 s.

## Limits
- A command that's killed before it acknowledges, or that says "may or may not have been saved", has
  made all of its change or none. Look at `events` before repeating an `add` or an `insert`.
- A comment needs a line of its own, since `#4` is a valid name.
- A batch has no closing line. If its writer dies between two lines, `apply` commits those that arrived.
- Copy a game only between commands, or under `flock -s GAME`. A copy taken during a change can be
  unusable.
- Copy and restore a game's folder whole, with real copies. An older `head` that's restored alone
  passes `check`, and the next change erases the later events. A copy made of hard links (`cp -al`)
  shares its log, so changing both games damages one.
- If the log is `events.N`, the names `events.0` to `events.N+1` belong to the game, and a change
  removes all but the log. So don't give a backup one of those names. `head` and its draft,
  `.head.*.saving~`, are the game's too. Every other name is free between commands, but a compaction
  that's already running has taken `events.N+2`.
- `add` doesn't read the log, so it acknowledges an event even if the log is damaged in the middle.
  No command salvages such a log.
- Games from before the clock still open. But once this version has made or changed a game, the
  older program reports it as damaged.

## What's proved, and what's only tested
The proofs cover one command at a time. They assume that the game's totals and ids were right when the
command began, that its files hold what earlier commands wrote, and that Stet's library and its
model of a Map are right. They don't say that a command never crashes.

**The totals.** It's proved that after any change, the totals, minutes, period scores and clock equal
a full recomputation, by the definitions in src/stats.stet. A change is only accepted if its game keeps
the rules of the court and the clock, and nobody off the court is credited with anything. Each side's
minutes add up to the time that has run, five times over for its players, and any period scores add up
to its total. The comparison in `check` finds nothing exactly when the game keeps those rules and the
saved totals are right. That proof holds even if they were wrong when the command began.

**Corrections and renames.** It's proved that a change makes just the edits that were asked for, and
that no id is given twice. Any change but a rename is only refused if it names a missing event or
breaks one of those rules, and a rename only for the reasons that its section gives. A rename changes
only names, and adds all of the old name's totals to the new one's. A refusal writes nothing. The event
that a refused rename quotes is proved to be the first at fault, but for other refusals that's only
tested.

**Saving.** It's proved that a change is synced to the log, then committed, and only then acknowledged,
and that what's written reads back the same. `add`, `players`, `lineups` and `score` read no file but
`head`. It's only tested that a change survives a kill, a power cut or a disk error whole or not at
all, that an acknowledged one is never lost, and that commands at once take turns. Those tests fail a
simulated disk at each file operation, and also kill the real program. It's also only tested that a
command goes through when the disk works, and that damage is reported. Checksums are checked on every
read.

**Your own files.** It's proved that a change only removes logs whose names were the game's when it
began, and only takes another name once it has found that unused. It's only tested that your files
outlast a run of many changes, and that a new log has the game's permissions.

**What you type and read.** It's only tested that your words are read as you meant them, and that the
right tables, warnings and exit codes come out. Random games go through every command, and each answer
is compared with a plain model's. Finding the dropped times and the joins is proved, but warning you of
them is only tested.

**Games from before the clock.** Reading them is only tested, on the two in test/old_games/. What's
proved of saving and renaming covers such a game once a compaction has rewritten its log.
