import system { FakeDisk }

with Fs, Disk, FileInfo, FileControl = FakeDisk.new()

fn written(path: Path, contents: Str) -> SaveFile {
  var file = SaveFile.open(path)
  file.write(path, contents)
  file
}

test "what's written is there for the next game, and nothing is left beside it" {
  var first = SaveFile.open("S")
  expect first.contents is none and Fs.files.is_empty()
  first.write("S", "a long one")
  first.write("S", "two")
  _ = take first
  expect SaveFile.open("S").contents == "two".bytes and Fs.files.keys() == ["S"]
}

test "a second game is kept out from the first read or write until the first game ends" {
  if each(false, true) { io.save("S", "old") }
  file_details.make_symlink("S", "link")
  var first = SaveFile.open("S")
  for count in 0..3 {
    if first.contents is not none {
      expect SaveFile.open("S") fails io.Error { reason: :busy, .. }
      expect SaveFile.open("link") fails io.Error { reason: :busy, .. }
    }

    first.write("S", "{count}")
  }

  _ = take first
  _ = written("link", "through the link")
  expect io.read_text("S") == "through the link"
}

test "a save that can only be read opens, for one game at a time, and isn't written" {
  io.save("S", "old")
  file_details.chmod("S", 0o444)
  var first = SaveFile.open("S")
  expect first.contents == "old".bytes
  expect SaveFile.open("S") fails io.Error { reason: :busy, .. }
  expect first.write("S", "new") fails io.Error { reason: :denied, .. }
  file_details.chmod("S", 0o644)
  first.write("S", "new")
}

test "a game that had no file doesn't overwrite the one that another has made since" {
  var late = SaveFile.open("S")
  other = written("S", "theirs")
  expect late.write("S", "ours") fails io.Error { reason: :busy, .. }
  _ = take other
  expect late.write("S", "ours") fails io.Error { reason: :changed, .. }
  expect io.read_text("S") == "theirs"
}

test "a save that's removed or swapped for a copy is written and locked again" {
  var file = written("S", "one")
  if each(false, true) { io.remove("S") } else { io.save("S", "one") }
  file.write("S", "two")
  expect io.read_text("S") == "two"
  expect SaveFile.open("S") fails io.Error { reason: :busy, .. }
}

test "a failed write leaves a whole save that's still locked, and the next write works" {
  var file = written("S", "one")
  Fs.failing_changes = [each(0..8)]
  is_saved = {
    file.write("S", "two")
    true
  } catch _ {
    false
  }

  Fs.failing_changes = []
  expect io.read_text("S") == "two" or (not is_saved and io.read_text("S") == "one")
  expect SaveFile.open("S") fails io.Error { reason: :busy, .. }
  file.write("S", "three")
  expect io.read_text("S") == "three" and Fs.files.keys() == ["S"]
}

test "a power cut leaves the old save or the new, and the new if the write had returned" {
  var file = written("S", "one")
  Disk.power_loss_after = each(0..10)
  is_saved = {
    file.write("S", "two")
    true
  } catch _ {
    false
  }

  Disk.restart(each(0..10))
  save_file = SaveFile.open("S")
  contents = save_file.contents
  expect contents == "two".bytes or (not is_saved and contents == "one".bytes)
}

test "a link to a save that hasn't been made yet is followed" {
  file_details.make_symlink("S", "link")
  _ = written("link", "one")
  expect io.read_text("S") == "one"
}

// As `cp` and `>` do, this keeps the file and changes what it holds.
pub fn overwrite(path: Path, contents: [u8]) {
  file = io.open_to_write(path)
  file.resize(0)
  file.write_at(0, contents)
}

// What another program may leave at the path, given what the game last read or wrote there.
pub type Contents = same | emptied | cut_short | added_to | one_bit_off(at: u8) | other(List<u8>)

fn Contents.given(self, ours: [u8]) -> List<u8> {
  var theirs = copy ours
  match self {
    :same => {}
    :emptied => theirs.clear()
    :cut_short => theirs.truncate(ours.size - 1)
    :added_to => theirs.push('\n')
    :one_bit_off(at) => theirs[at % ours.size] ^= 1
    :other(contents) => theirs = contents
  }

  theirs
}

pub type Meddling = remove | copy_over(Contents) | move_over(Contents)

pub fn Meddling.apply(self, path: Path, ours: [u8]) {
  match self {
    :remove => io.remove(path)
    :copy_over(contents) => overwrite(path, contents.given(ours))
    :move_over(contents) => io.save(path, contents.given(ours))
  }
}

fn held_at(path: Path) -> List<u8>? {
  if io.exists(path) { io.read(path) } else { none }
}

test "a write replaces nothing but what this game last read or wrote, whatever others do" (
  was_read: Bool,
  rounds: List<List<Meddling>>,
) {
  var ours = copy "the first save".bytes
  if was_read { io.save("S", ours) }
  var file = if was_read { SaveFile.open("S") } else { written("S", "the first save") }
  for round, meddlings in rounds {
    for meddling in meddlings { meddling.apply("S", ours) }
    found = held_at("S")
    next = copy "save {round}".bytes
    if found is none or found == ours {
      file.write("S", next)
      expect held_at("S") == next
      ours = next
    } else {
      expect file.write("S", next) fails io.Error { reason: :changed, .. }
      expect held_at("S") == found
    }
  }
}

test "a save that's there is read or refused, whatever is in the way" {
  io.make_folders("a/b")
  io.save("a/b/S", "mine")
  file_details.make_symlink("a/b/S", "link")
  file_details.make_symlink("a/b", "folder")
  paths: [Path; 3] = ["a/b/S", "link", "folder/S"]
  on_the_way: [Path; 3] = ["a", "a/b", "a/b/S"]
  match each("a mode", "a denial", "a failing disk") {
    "a mode" => file_details.chmod(on_the_way[each(0..3)], each(0..8) << 6)
    "a denial" => Fs.denied = [on_the_way[each(0..3)].display()]
    else => Fs.failing_calls = [each(0..16)]
  }

  file = SaveFile.open(paths[each(0..3)]) catch _ { return }
  expect file.contents == "mine".bytes
}

test "where nothing is and nothing can be made, there's no save, and only the write fails" {
  io.save("file", "")
  file_details.make_folder("locked", 0o555)
  file_details.make_symlink("loop", "loop")
  paths: [Path; 5] = ["locked/S", "file/S", "loop/S", "gone/S", "./{"S".repeat(300)}"]
  path = paths[each(0..5)]
  var file = SaveFile.open(path)
  expect file.contents is none
  expect file.write(path, "one") fails io.Error { .. }
}
