// Rebuilds a game from the changes in its log, for `log.replay`.
import ./changes { Change, applied, can_apply, place_of }
import ./events { Entry, Id }

// Indexing a game costs about as much as this many searches of it.
const searches_per_index = 64

// A game that's being rebuilt from its changes. A rename that couldn't be compacted leaves a long
// run of amendments, so during such a run `places` says where each event is.
pub type Rebuild {
  pub readonly game: List<Entry> = [],
  amendments_in_a_row: Size = 0,
  places: Map<Id, Int>? = none,
}
  claim if @places is some(index) { is_index_of(@game, index) }

spec fn is_index_of(game: [Entry], places: Map<Id, Int>) -> Bool {
  every id, at in places { place_of(game, id) == at }
}

pub fn Rebuild.new() -> Rebuild { Rebuild {} }

pub fn Rebuild.apply(edit self, take change: Change) {
  claim succeeds == can_apply(old @game, change)
  claim if succeeds { @game == applied(old @game, change) }

  if change is :amended(entry) {
    if @amendments_in_a_row == searches_per_index { @places = index_of(@game) }
    @amendments_in_a_row += 1
    if @places?.get(entry.id) is some(at) {
      @game[at] = entry
      return
    }
  } else {
    @amendments_in_a_row = 0
    @places = none
  }

  changes.apply(edit @game, change)
}

pub fn Rebuild.into_game(take self) -> List<Entry> { @game }

fn index_of(game: [Entry]) -> Map<Id, Int> {
  claim is_index_of(game, result)

  var places = Map<Id, Int>()
  for at, entry in game {
    invariant is_index_of(game[..at], places)

    places[entry.id] = at
  }

  places
}
