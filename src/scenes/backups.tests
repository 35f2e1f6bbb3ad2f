// A scorekeeper's own files in a game's folder. warnings.tests has the warning about one.
import io
import server/scenarios { CommandResult, read_file_bytes, run_command, write_file }
import ./helpers { fill_log, meanwhile, saved_head, with_game }

// A scorekeeper's own file, by how far its number is past the last of the game's names.
pub data Backup { distance: Distance, is_folder: Bool }

pub type Distance = Int where 1 <= it <= 3

// Returns the path of the file, which is also what it holds.
pub fn Backup.make(self) -> Text {
  name = "game/events.{saved_head().mark.generation + 1 + @distance}"
  path = if @is_folder { "{name}/notes" } else { name }
  meanwhile(() => io.Folder.open_to_edit(".").remove_tree(name))
  write_file(path, path)
  path
}

type Chore = back_up(Backup) | discard_backups | change(Work)

table Work    | arguments: Str        | compacts: Bool {
  add         | "add home foul b"     | false
  correct     | "amend 3 home foul b" | false
  compact     | "amend 3 home foul b" | true
  rename      | "rename home a q"     | true
  rename_back | "rename home q a"     | true
}

fn Work.run(self) -> CommandResult {
  if @compacts { fill_log() }
  run_command("game {@arguments}")
}

test "no run of changes touches a file whose name was free when it was made" (chores: [Chore])
    with scenarios {
  set_time_limit(120s)
  with_game(["home rebound a", "home rebound a"], () => {
    var mine = List<Text>()
    for chore in chores {
      match chore {
        :back_up(backup) => {
          mine.push_unique(backup.make())
          mine.retain(path => read_file_bytes(path) is not none)  // It may have replaced another.
        }
        :discard_backups => while mine.pop() is some(path) {
          meanwhile(() => io.Folder.open_to_edit(".").remove_tree(path.trim_suffix("/notes")))
        }
        :change(work) => {
          outcome = work.run()
          expect outcome.exit_code == 0 or outcome.stderr.contains("no home event names")
        }
      }

      for path in mine { expect read_file_bytes(path) == path.bytes }
    }
  })
}
