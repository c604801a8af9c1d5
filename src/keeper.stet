// Loads the game from its save, and writes it back. `run_game` in main.stet says when.
import io
import system
import ./app { App }
import ./save
import ./save_file { SaveFile }

pub data Location { file: Path, folder: Path }

// Why the game mustn't start on a file. `reason` is none if the trouble is in its contents.
pub type Refusal = in_use(file: Text) | unreadable(file: Text, reason: system.FsError?)

// There's no `location` if the user has no data folder.
pub type Keeper { location: Location?, file: SaveFile, last_tried: List<u8>? = none }

// The view runs in a task of its own, and a shared value can't wait for the disk. So the Keeper is
// left here, and the view borrows it for each save.
pub shared port Saves = Shelf { lend, put_back }

pub data Shelf { keeper: Keeper }

// A panic in the view would drop the Keeper, so this leaves a spare to carry on with.
pub fn Shelf.lend(edit self) -> Keeper {
  file = @keeper.file.unlocked()
  spare = Keeper { location: @keeper.location, file, last_tried: @keeper.last_tried }
  replace(edit @keeper, spare)
}

pub fn Shelf.put_back(edit self, take keeper: Keeper) { @keeper = keeper }

// Returns the game as it should open, given the player's `--seed`. It changes no file.
pub fn load(take location: Location?, seed: Int?) -> (Keeper, App) {
  path = location?.file
    else return (Keeper { location, file: SaveFile.missing() }, App.launch(none, seed))
  file = SaveFile.open(path) catch e {
    if e.reason == :busy { fail Refusal.in_use(path.display()) }
    fail Refusal.unreadable(path.display(), e.reason)
  }

  var saved: save.Save? = none
  if file.contents is some(contents) {
    saved = save.decode(contents) else fail Refusal.unreadable(path.display(), none)
  }

  (Keeper { location, last_tried: file.contents, file }, App.launch(saved, seed))
}

// Makes the first save. Of two games that start with no file, this lets only one go on.
pub fn save_at_start(edit app: App) {
  contents = app.saved().encode()
  with_keeper((edit keeper) => if keeper.last_tried != contents {
    problem = keeper.save(contents)
    if problem is some(:disk(e)) and e.reason is :busy | :exists | :changed {
      fail Refusal.in_use(e.path)
    }

    app.note_save(problem?.reason())
  })
}

// Tries again if the last save failed, or the file has gone or changed since. It comes before the
// view gets the key, so `q` goes by what the file holds now.
pub fn save_before_key(edit app: App) {
  contents = app.saved().encode()
  with_keeper((edit keeper) => {
    is_intact = app.save_problem is none and keeper.is_file_intact()
    if not is_intact or keeper.last_tried != contents {
      app.note_save(keeper.save(contents)?.reason())
    }
  })
}

// Saves if the game has changed since the last try.
pub fn save_changes(edit app: App) {
  contents = app.saved().encode()
  with_keeper((edit keeper) => if keeper.last_tried != contents {
    app.note_save(keeper.save(contents)?.reason())
  })
}

fn with_keeper<E>(work: fn(edit Keeper) fails E) {
  var keeper = Saves.lend()
  work(edit keeper)
  Saves.put_back(keeper)
}

// Why a save failed.
type Problem = no_home | disk(io.Error)

fn Problem.reason(self) -> Text {
  match self {
    :no_home => "there's no home folder"
    :disk(e) => "{e.reason}"
  }
}

fn Keeper.save(edit self, contents: [u8]) -> Problem? {
  @last_tried = contents
  location = @location else return Problem.no_home
  write(edit @file, location, contents) catch e { return Problem.disk(e) }
  none
}

fn Keeper.is_file_intact(edit self) -> Bool {
  location = @location else return false
  @file.verify(location.file) catch _ { return false }
  true
}

fn write(edit file: SaveFile, location: Location, contents: [u8]) {
  // A signal cancels the game, but a move that's been made still has to be saved.
  as_cleanup(() => {
    // This causes the warning that README.md says to expect. test/run.stet shows that it works.
    if not io.exists(location.file) { io.make_folders(location.folder) }
    file.write(location.file, contents)
  })
}
