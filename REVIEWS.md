# Reviews

## 2027-01-06, at 0292134 (after the clock and `rename`)
I found two small bugs. I found no wrong total, lost event or panic.

### Bugs, worst first
1. **A change that compacts the log deletes a backup whose name README.md leaves free.**

       boxscore g new
       boxscore g add home lineup Ann Bea Cy Di Eve
       boxscore g add away lineup 4 7 11 23 30
       yes 'add home rebound Ann' | head -64 | boxscore g apply
       cp g/events.0 g/events.2
       boxscore g rename home Ann Anne
       ls g

   - Right answer: `events.2` is kept. The log is `events.0`, so by README.md's limits only `events.0`
     and `events.1` belong to the game, and NOTES.md says that other files are left alone. README.md
     also called it proved that no log after the next one is removed.
   - What it did: it printed `renamed Ann to Anne in 65 events`, and left only `events.1` and `head`,
     with no warning. `events.2` is deleted even if the rename then fails on a full disk (exit 3),
     and the log stays `events.0`. If `events.2` is a folder with files, `add` works, but the rename
     fails with `"g/events.2": the folder isn't empty`.
2. **README.md's examples fail when they're followed in order.** After `rename home Gia Gina`, "The
   clock" had `boxscore final amend 5 6:42 home sub Gia for Ann`.
   - Right answer: `amended 5`, since it's shown as the way to give an event a time.
   - What it did: `refused: Gina would be off the court at event 6`. The program is right, so I
     corrected the example, and there's nothing left to fix.

### For the owner to decide
These gaps are named or look deliberate. I saw each one, and each could hurt a scorekeeper.
- **No `events.K` is a safe name for long.** Each compaction raises the log's number, so a backup
  named `events.3` is silently removed some compactions later. One rename of 65 events compacts.
- **Joining two players gives no sign, and renaming back doesn't undo it.** If 7 and 8 are different
  visitors who never share the court, a mistyped `rename away 7 8` prints only `renamed 7 to 8 in 2
  events`. `rename away 8 7` then gives 7 the plays of both. Should it say that NEW was already a player?
- **The open question in NOTES.md.** If a misspelling was patched with `sub Fay for Fya`, the rename
  is refused until that event is deleted. The refusal quotes it as `(home sub Fay for Fay)`, which
  isn't what `events` lists, though the id is right.
- **The other settled limits still hold as README.md gives them.** `add` acknowledges an event on a
  log that's damaged in the middle, whose events can't be listed again. `apply` commits half a batch if
  its writer dies between lines. An older `head` restored alone passes `check`, and the next `add`
  erases the later events and reuses an id. Changing a game and its `cp -al` copy damages one. The
  program from before the clock calls a changed game damaged.

### What I tried
- 427 random games against a model of my own, with and without a clock: about 46,000 changes and
  11,500 renames, of which 1,068 joined two players. I compared each acknowledgment, the event that
  each refusal names, and `events`, `players`, `lineups` and `score`. A third of the games compacted.
- A kill, an I/O error and a full disk at each file call of `new`, a first `add` and a rename, with
  and without a compaction, also on games that the build from before the clock saved (1,449 runs).
  Each left all of the change or none, and the next change cleared away what remained. I didn't
  cut the power.
- Three writers and a renamer at once; a folder moved or replaced during `apply`; links; short files;
  one game inside another; `events` piped into `apply`; closed and full streams.
- Names such as `for`, `end`, `6:42`, `#3`, `--`, `00` and `李`, invisible characters, bytes that
  aren't UTF-8, and a name of 30 MB. The edges of a time, and CR LF in a batch.
- Renames in a game of a million events took about 2 s, and no command took a second with 100,000
  lineups. A batch that amends every event is still quadratic: 5 ms for 600, and 17 s for 100,000.

## 2027-01-06, at c29eaf3 (the same code, where the review above didn't look)
I found no new bug. Bug 1 above is still open: its input still deletes `events.2`.

### For the owner to decide
These are in addition to those above. None breaks a written rule, but I saw each one.
- **Amending an event without its time drops the time, and moves the minutes.** Take both lineups,
  `period 10:00`, `4:00 home sub Fay for Ann` and `end`. Then `amend 4 home sub Gia for Ann` prints only
  `amended 4`. Gia has 10:00, Ann's 6:00 is gone, and no command shows the old time. Should it say so?
- **A whole, real copy can be unusable if it's taken during the game.** Copy `events.0`, `add` an
  event, and then copy `head`. The copy's `score` works, but `events` and `add` call it damaged, and
  none of its events can be listed. With `add` in a loop on 200,000 events, 99 of 100 copies by `tar`
  were damaged, and none under `flock -s GAME tar …`. Should "Limits" say to copy between commands?
- **A comment in a batch can become a player, or hide a change.** `add home lineup Ann Bea Cy Di
  #starters` is a name short, but is accepted with `#starters` as the fifth. A lone CR doesn't end a
  line, so `printf '# q1\radd home foul Ann\r\n' | boxscore g apply` records nothing, and exits with 0.

### What I tried
- A later `add`, an `insert`, and a `delete` and a batch that compact, each in a folder with the
  leftovers of an unfinished change. At their file calls I sent KILL, INT and HUP, and injected seven
  errors, among them no permission, a read-only disk, a quota and no locks (2,330 runs). I also cut
  their writes short by every file size limit that they could reach (1,966 runs). Each left all of the
  change or none, in keeping with its exit code, and the next `add` cleared away what remained.
- A flipped bit in each byte of `head` and of the log, and each cut to every shorter length (1,460
  runs). No wrong figure was printed, and no correction went ahead. Also a missing `head`, another
  game's `head`, a pipe in place of either file, and a backup restored over a later log.
- The order of the built program's syncs in a compaction, and in a `new` of nested folders that's
  killed and repeated. Where syncing a folder fails with EINVAL, changes go through. With EOPNOTSUPP,
  a first `add` or a compaction exits with 3 and loses nothing.
- Thirty odd paths for GAME, such as `link/../g` and bytes that aren't UTF-8; ids such as `010`, `1e1`
  and 2^63; names that look like options; a batch that deletes an event twice; a game from the
  first release (6f7fd26) that was compacted, then given a clock and renamed.
- `add` against up to eight readers in a loop. It took at most 15 ms on 600 events, and 2 s against
  four on a million.
- I didn't cut the power, use a network disk, or run as another user. The errors above were injected.
