# boxscore

A storage engine for a basketball game's play-by-play. It keeps one game's events in a folder, along
with saved totals for each player, each five-player lineup and each period. Those stay equal to a
full recomputation through corrections, kills and power cuts.

## Running it
Build it with `stet release -o out/boxscore`, and put out/ on your PATH.

    boxscore final new
    boxscore final add home lineup Ann Bea Cy Di Eve
    boxscore final add away lineup 4 7 11 23 30
    boxscore final add home made Bea 3 assist Ann
    boxscore final add away made 23 2
    boxscore final insert 4 home sub Fay for Ann    # it was missed, and gets the id 5
    boxscore final add home rebound Fay
    boxscore final lineups

The away basket has moved to the lineup that really allowed it:

    SIDE  LINEUP             PTS   FG   3P   FT  REB  AST  STL  BLK  TO  PF  FOR  AGAINST  +/-
    home  Ann Bea Cy Di Eve    3  1-1  1-1  0-0    0    1    0    0   0   0    3        0   +3
    home  Bea Cy Di Eve Fay    0  0-0  0-0  0-0    1    0    0    0   0   0    0        2   -2
    away  11 23 30 4 7         2  1-1  0-0  0-0    0    0    0    0   0   0    2        3   -1

If it was really Gia who came on, `boxscore final amend 5 home sub Gia for Ann` is refused, since Fay
would rebound from the bench. Correct both events as one change:

    printf 'amend 5 home sub Gia for Ann\namend 6 home rebound Gia\n' | boxscore final apply
    boxscore final check

In a batch, only the game that's left at the end has to be legal. Blank lines and lines that begin
with # are skipped.

| `boxscore GAME …` | What it does |
|-|-|
| `new` | Starts a game in the folder GAME |
| `add EVENT` | Records the next event, and prints its id |
| `insert ID EVENT` | Records an event just before that one |
| `amend ID EVENT`, `delete ID` | Replaces or removes an event |
| `apply` | Reads those four from standard input, one a line, and makes all of them or none |
| `rename SIDE OLD NEW` | Changes a player's name in every event of that side, and prints how many changed |
| `events` | Lists the events in order, with their ids |
| `players`, `lineups` | Print the saved totals. FOR and AGAINST are each team's points while they played |
| `score` | Prints each side's saved points by period and in all, and the clock |
| `check` | Compares the saved totals, minutes, period scores and clock with a full recomputation |

An EVENT is `period TIME`, or `end`, or else `[TIME] home|away` and then one of these. A NAME is one
word, or a number.

    lineup NAME NAME NAME NAME NAME      the five who start the game or a period
    sub ENTERING for LEAVING
    made NAME 1|2|3 [assist NAME]        1 is a free throw
    missed NAME 1|2|3
    rebound|steal|block|turnover|foul NAME

A play needs both lineups, and a substitution has to swap a player who is on for one who is off.

It exits with 1 if a change is refused, 2 for bad input, 3 if a file can't be read or written, 4 for
damage or a failed check, and 5 if the command was carried out but couldn't print.

## Renaming a player
    boxscore final rename home Gia Gina
    renamed Gia to Gina in 2 events

Only the whole name matches, exactly as typed, and only on that side. Every event keeps its id, place
and time, and either all of them change or none. If NEW is already a player, the two become one, with
their totals, minutes and lineups combined. OLD isn't remembered, so using it again makes a new player.

A rename is refused if no event of that side names OLD. It's also refused if OLD and NEW are ever on
the court together or one comes on for the other. That refusal gives both names, and the first event at
fault as `events` lists it. `apply` doesn't take a rename.

## The clock
A TIME is what's left in the period, from 0:00 to 99:59. `period TIME` starts the next period with
at least 0:01, and `end` runs the clock down to 0:00 and closes it. An event with no time happens at
the latest reading before it. When the clock runs down, those seconds go to the ten players and two
lineups who were on the court just before.

A game needn't have a clock, and can be given one later by corrections:

    boxscore final insert 3 period 10:00
    boxscore final amend 5 6:42 home sub Gina for Ann
    boxscore final add end
    boxscore final score

    SIDE  1  TOTAL
    home  3      3
    away  2      2
    period 1 ended

Once there's a period, `players` and `lineups` have a column MIN, which counts up to the latest
reading. A change is refused, naming the first event at fault, if in the game that it leaves:
- the clock goes up within a period, or runs while a side has no lineup;
- a period starts while another is open;
- an `end`, or an event with a time, is outside a period;
- a play is outside a period, and the game has any period.

## Warnings
A warning is one line on standard error, given only once the change is saved. Standard output and the
exit code are as they would be without it. If a disk error leaves a change in doubt (exit 3), its
warnings end with "(if the change was saved)".

    boxscore: an old log remains: "final/events.0": the folder isn't empty

The change is saved, but a log that a compaction replaced couldn't be removed. Each later change tries
again.

    boxscore: the log wasn't compacted, because events.2 is in the way

Compacting `events.N` would make the name `events.N+2` the game's, and a file or folder of yours has
it. Every correction and rename warns until you move it, and the next one then compacts the log.
Meanwhile the log grows, and commands that read it get slower.

    boxscore: event 4 had the time 4:00, and now has none

An amendment replaces the whole event, so leaving out its time can move minutes. There's a warning for
each event, in game order, that began with a time before the change and is a home or away event with
none after it. `apply` compares the game before and after the whole batch.

    boxscore: 8 was already a player; events that named 7: 2 3 4

A rename joined two players, since an event of that side already named NEW. Renaming back won't part
them, so it lists every event that it changed, in game order, for you to amend if it was a mistake.

## Limits
- `add` doesn't read the log, so it acknowledges an event even if the log is damaged in the middle.
  No command salvages such a log.
- A command that's killed before it acknowledges, or that says "may or may not have been saved", has
  made all of its change or none. Look at `events` before repeating an `add` or an `insert`.
- A comment needs a line of its own, since `#4` is a valid name.
- Copy a game only between commands, or under `flock -s GAME`. A copy taken during a change can be
  unusable.
- A batch has no closing line. If its writer dies between two lines, `apply` commits those that arrived.
- Copy and restore a game's folder whole, with real copies. An older `head` that's restored alone
  passes `check`, and the next change erases the later events. A copy made of hard links (`cp -al`)
  shares its log, so changing both games damages one.
- If the log is `events.N`, the names `events.0` to `events.N+1` belong to the game, and a change
  removes all but the log. So don't give a backup one of those names. `head` and its draft,
  `.head.*.saving~`, are the game's too. Every other name is free, except that a compaction which is
  already running has taken `events.N+2`. So make backups between commands, or under `flock -s GAME`.
- Games from before the clock still open. But once this version has made or changed a game, the
  older program reports it as damaged.

## How it's stored
`events.N` is a log of changes. `head` holds the totals, who is on the court, the clock, and the size
and checksum of the log's committed part. A change is synced to the log, committed by replacing `head`
in one rename, and only then acknowledged. Readers ignore whatever `head` doesn't cover, and the next
writer clears it away. Past 64 corrections, the log is compacted into the next N, unless a file
is in the way. Commands on the same game take turns.

`add`, `players`, `lineups` and `score` read no past events. A correction reads the log, but only
counts again from the first changed event until, after the last, the same ten are on the court as
before and the clock agrees. On a game of a million events, `add` took 5 ms, a correction 0.4 to 2 s,
and `check` 0.8 s. With 125,000 periods, whose scores are all in `head`, `add` took 0.1 s. Each
correction in a batch searches the game, so a thousand early ones took 14 s there. A rename is saved
as a batch of amendments, but needs no searches, and one of 750,000 events took 1.5 s.

## What's proved, and what's tested
The proofs cover one command at a time. They take it as given that the game was sound when the command
began, and that its files hold what earlier commands wrote. A game is *sound* if its log gives the
events that all its committed changes would leave, its saved totals equal a full recomputation of
those, and its ids were given in order from 1. They also assume the standard library's claims, and
Stet's model of a Map.

Proved of the totals:
- After any addition or correction, they still equal a full recomputation. That includes the minutes,
  the period scores and the clock. What each event is worth is defined in src/stats.stet.
- A change is accepted exactly when the game that it leaves is *legal*: every play and assist is by
  someone on the court, with both lineups known; every substitution swaps a player who is on for one
  who is off; and the clock's four rules above are kept. A refusal leaves the totals alone.
- No event changes a total of a player who is off the court, or of a lineup that has one. A basket
  counts as points scored or allowed for each side's five on the court. No total is negative.
- Time never runs backward. The seconds up to an event go to each player who was on the court just
  before it and to their lineups, and to no other.
- A basket counts in the latest period to have begun, and nothing else changes a period's score.
- Each side's lineup minutes add up exactly to the time that has run, which is the periods' lengths
  less what's left of the last. Its players' minutes add up to five times that.
- A side's total is what its baskets are worth. If there's a period, its period scores add up to that.
- The comparison that `check` makes finds nothing exactly when the game is legal, and the saved
  totals, court and clock match the events. This one holds even if the game isn't sound.
- A game that was saved before there was a clock gets the clock that its events would leave.
- Working out who is on the court and what the clock reads after an event never crashes, unless the
  event is a `period` and the period numbers have run out. No command as a whole is proved not to crash.

Proved of saving a change:
- A new game is sound. A change leaves it sound, with just the edits that were asked for, even if it
  compacts the log.
- A change or a batch is only refused if it names a missing event or leaves an illegal game, and
  then nothing is written.
- No id is given twice, even after a delete, and no two events of a game share one.
- An amendment or a delete leaves nothing of the old event in the game, and loses no other event.
- The bytes written to `head` and to the log read back as the same totals and the same events.
- A change is accepted, then synced to the log, then committed by saving `head`, and only then
  acknowledged. Only `new` and changes write files.
- A log is only written or cut at the end of its committed part.
- If the log is `events.N` when a change begins, it can only remove `events.0` to `events.N+1`, even
  if it then fails or is killed, and never the log that holds the committed events. It only makes
  another name the game's once it has looked, and found nothing of that name.
- A command opens the game's folder once, and reaches every file through it. So renaming the folder
  meanwhile can't mix two games.
- `add`, `players`, `lineups`, `score` and a batch of additions read the contents of no file but `head`.

Proved of renaming a player:
- It's saved as one change, which leaves the game sound, with NEW wherever that side had OLD. Every
  event keeps its id, place and time and all else that it says, and no id is spent. The count is of
  the events that named OLD.
- The score, the period scores and the clock stay as they were. So do the totals of the other side,
  and of every player and lineup with neither name.
- All of OLD's totals and minutes are added to NEW's, and none are left. The same goes for a lineup
  with OLD and the same five with NEW. Nobody comes to assist their own basket.
- It's refused if no event of that side names OLD, or if the two names are ever on the court together
  or one is substituted for the other, and for no other reason. A refused rename writes nothing.
- When the two names meet, the refusal holds both, and the first event where they do, as it stands.

Proved of warnings:
- Comparing the game before and after a batch finds every time that was dropped, and no other.
- A rename is taken for a join exactly when an event of that side names NEW.

Only tested:
- That a change or a rename survives a kill, a power cut or a disk error whole or not at all, that an
  acknowledged one is never lost, and that commands at once take turns. Only the order of the writes
  is proved. A simulated disk tries each failure at each file operation, including those of compaction
  and recovery, with different changes after it, and with several commands at once. A script kills
  the real program.
- That a change prints each of its warnings once it's saved, and not otherwise, with the right ids in
  game order. The model below is compared on these too, and they're tried under kills and disk errors.
- That compactions resume once a file that's in their way has been moved. Random runs of changes also
  check that your files are kept from one command to the next.
- That a command goes through when the disk works, that damaged files are reported, and that a new
  log has the game's permissions.
- Reading the files of a game from before the clock. What's proved of saving and renaming only covers
  such a game once a compaction has rewritten its log. Two games that the older program saved are in
  test/old_games/.
- That what you type is read as the change that you meant, and that the right figures are printed. That
  includes times, the tables, acknowledgments, exit codes, and which event other refusals name. Random
  games, corrections and renames, with and without a clock, go through every command. The answer, the
  events, the totals and the score are compared with a plain model, which also checks each shot's points.

Checked at run time: the files' checksums, whenever they're read.
