# Notes

## Open questions about the spec
- **Is a store one game or a season?** The spec speaks of "a game", so a folder holds one game, and
  the views are that game's.
- **May a player on the bench be charged with a foul,** as with a technical? The spec refuses a play
  by someone off the court, so no.
- **Who gets free throws that are shot after a substitution?** The lineup that's on the court at that
  point in the sequence. To credit the earlier one, record the substitution after them.
- **Should `add` refuse a log that's damaged in the middle?** It acknowledges the event, which
  `events` then can't list. Noticing would mean reading the whole log for each event, against
  rule 6. There's also no command that salvages the undamaged events.
- **Should a batch need a closing line?** If its writer dies between two lines, `apply` commits the
  lines that arrived. A required `end` would catch that, but would break today's batches.
- **Must a partial restore be noticed?** An older `head` that's copied back alone looks like a kill
  before the later commits. `check` passes, and the next change erases the later events. A copy made
  of hard links (`cp -al`) shares its log, so changing both damages one. For now, copy and restore
  whole folders, with real copies.
- **May the game keep its claim on the names next to its log's?** A copy of `events.0` named
  `events.1` looks like an unfinished compaction, and is removed. The cure is a new file layout.

## Rules that must always hold
1. The totals that I read are what recomputing them from the committed events would give, after any
   correction and after any kill.
2. A change that was acknowledged is never lost.
3. A change that was refused or half written leaves no trace.
4. Nobody is credited with a play while they're off the court.
5. When I correct a substitution, the later plays move to the lineups that were really playing.
6. Recording an event doesn't replay the game's history.
7. An event keeps its id through corrections and compactions. No id is given twice, even once its
   event has been deleted, so no two events share one.

## Other rules that a user would notice
- Names are compared exactly as they're typed. The same name on both sides is two players.
- On the command line, an event is either one argument or one for each word. So a quoted name that
  has a space is refused, and so is an empty argument.
- There's no roster, clock or foul limit. Any new name can come on, and minutes aren't counted.
- A play is refused until both sides have a lineup.
- A correction is also refused if a later substitution would take off someone who isn't on the court,
  or bring on someone who is.
- Nobody assists their own basket, or a free throw.
- Only a committed change spends an id, so the one that a refusal shows for a new event is still free.
- A player or a lineup whose totals are all zero isn't listed. A lineup's names are listed in byte order.
- In a batch, only the game that's left at the end has to be legal. Blank lines and lines that begin
  with # are skipped. The last line needs its newline, so that input which was cut short in the middle
  of a line is refused.
- A command that's killed before it acknowledges, or that says "may or may not have been saved", has
  made all of its change or none. Look at `events` before repeating an `add` or an `insert`.
- A command keeps to the game that GAME named when it began, even if the folder is renamed
  meanwhile. GAME may be a symbolic link, but `head` and the log may not.
- Damage to committed bytes is reported, and never repaired or skipped. `add` doesn't read the log, so
  it only notices one that's short or missing. `events`, `check` and corrections notice the rest.
- If the log is `events.N`, the names `events.0` to `events.N+1` belong to the game, and a change
  removes all but the log. Other files are left alone. But a folder that has any `events.N` and no
  `head` is taken for a damaged game, so `new` refuses it.
- A new log gets the permissions of the one that it replaces, or of `head` if that one was empty or
  there was none.
- If a replaced log can't be removed, the change still succeeds, with a warning.
