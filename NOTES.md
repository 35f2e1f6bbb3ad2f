# Notes

## Open questions about the spec
- **Is a store one game or a season?** The spec speaks of "a game", so a folder holds one game, and
  the views are that game's.
- **May a player on the bench be charged with a foul,** as with a technical? The spec refuses a play
  by someone off the court, so no.
- **Who gets free throws that are shot after a substitution?** The lineup that's on the court at that
  point in the sequence. To credit the earlier one, record the substitution after them.

## Rules that must always hold
1. The totals that I read are what recomputing them from the committed events would give, after any
   correction and after any kill.
2. A change that was acknowledged is never lost.
3. A change that was refused or half written leaves no trace.
4. Nobody is credited with a play while they're off the court.
5. When I correct a substitution, the later plays move to the lineups that were really playing.
6. Recording an event doesn't replay the game's history.
