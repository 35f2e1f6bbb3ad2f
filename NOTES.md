# Notes

## Open questions about the spec
There are none.

## Rules that must always hold
1. The totals, minutes and period scores that I read are what recomputing them from the committed
   events would give, after any correction and after any kill. So when I correct a substitution, a time
   or a period, the plays, seconds and points move to the players, lineups and periods where they belong.
2. A change that was acknowledged is never lost.
3. A change, even a batch or a rename, is made whole or not at all. One that was refused or half
   written leaves no trace.
4. Nobody is credited with a play, even a foul, while they're off the court.
5. Recording an event, even `end`, doesn't replay the game's history.
6. An event keeps its id through corrections, renames and compactions. No id is given twice, even once
   its event has been deleted, so no two events share one.
7. Each side's lineup minutes add up exactly to the time that has run, its players' minutes to five
   times that, and its period scores to its total.
8. A rename changes only names. Every event keeps its place and time, and the score, the clock and the
   other side's totals stay as they were.
9. No run of changes ever removes or alters a file that I made between commands, under a name that was
   free then.
10. A saved change that drops an event's time or joins two players always warns me, unless it's killed
    first. A change in doubt warns with "(if the change was saved)", unless it finds the old `head`
    still in place. No other change gives those warnings.
11. A refused rename quotes only what's really in my game.

## Other rules that a user would notice
### Events
- Names are compared exactly as they're typed. The same name on both sides is two players.
- On the command line, an event is either one argument or one for each word. So a quoted name that
  has a space is refused, and so is an empty argument.
- There's no roster or foul limit, and any new name can come on.
- Free throws count for those who are on the court when they're shot.
- Nobody assists their own basket, or a free throw.
- Only a committed change spends an id, so the one that a refusal shows for a new event is still free.
- A player or a lineup with no time and no other total isn't listed. A lineup's names are listed in
  byte order.

### The clock
- There can be any number of periods, each with its own length. One whose clock reads 0:00 stays
  open until its `end`.
- A period can start before the sides have lineups. A side's first lineup can't run the clock, since
  those seconds would go to the five before it.
- If an event breaks a rule of the clock and one of the court, the refusal gives the clock's.
- A play with a time that comes before the first period is itself named in the refusal. One with no
  time is blamed on that `period` event.

### Renames
- A rename goes by the events as they stand. So it finds a player who has no totals yet, but not one
  whose events have all been deleted or amended to name someone else. The same goes for whether NEW
  was already a player.
- A rename's count is in plain digits, like an id, with no commas.

### Batches
- A batch's lines end in LF or CR LF. The last line needs its newline, so that input which was cut
  short in the middle of a line is refused.
- A comment with more text after a carriage return on the same line is bad input. Spaces, tabs and
  further carriage returns don't count as text.

### Files
- A command keeps to the game that GAME named when it began, even if the folder is renamed
  meanwhile. GAME may be a symbolic link, but `head` and the log may not.
- Damage to committed bytes is reported, and never repaired or skipped. `add` notices a log that's
  short or missing. `events`, `check` and corrections notice the rest.
- A folder that has any `events.N` and no `head` is taken for a damaged game, so `new` refuses it.
- A new log gets the permissions of the one that it replaces, or of `head` if that one was empty or
  there was none.
