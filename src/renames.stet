// Gives a player another name, throughout a game.
import ./box_score
import ./events { Action, Entry, Event, Name, Side }

pub data Rename { side: Side, from: Name, to: Name }

// This lineup has both names, so it would be left with four players.
pub data BothInLineup { rename: Rename, entry: Entry }

// Returns the game with the new name. That may not be legal, if the name was already in use.
pub fn Rename.applied_to(self, game: [Entry]) -> List<Entry> {
  var now = List<Entry>()
  for entry in game {
    event = @event(entry.event) else {
      _ = box_score.recompute(now)  // If an earlier event is at fault too, that one is named.
      fail BothInLineup { rename: self, entry }
    }

    now.push(Entry { id: entry.id, event })
  }

  now
}

// Returns none for a lineup that has both names.
fn Rename.event(self, event: Event) -> Event? {
  match event {
    :team(time, :lineup(side, five)) if side == @side =>
      :team(time, :lineup(side, try events.five_of(five.map(name => @name(name)))))
    :team(time, :substitution(side, entering, leaving)) if side == @side =>
      :team(time, :substitution(side, @name(entering), @name(leaving)))
    :team(time, :play(side, player, action)) if side == @side =>
      :team(time, :play(side, @name(player), @action(action)))
    else => event
  }
}

fn Rename.action(self, action: Action) -> Action {
  if action is :made(shot, some(passer)) { :made(shot, @name(passer)) } else { action }
}

fn Rename.name(self, name: Name) -> Name {
  if name == @from { @to } else { name }
}
