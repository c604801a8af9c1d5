// A file that one running game keeps to itself, and replaces whole.
//
// The lock is on the file itself, so every name for the file leads to it, and the game needs no
// access to anything beside it.
import file_details
import io
import system { Overwrite }
import unix { FileInfo }

// Far more than any save, so that a huge file isn't read just to be refused.
const max_bytes = 1 << 20

pub type SaveFile {
  // What was last read or written, or none if there has been no file.
  pub readonly contents: List<u8>? = none,
  locked: io.File? = none,
  // The folder that `locked` was written in, which has to stay open as long as that does.
  folder: system.OpenFile? = none,
}

pub fn SaveFile.missing() -> SaveFile { SaveFile {} }

// A copy that knows what the file should hold, and locks it when it's next verified or written.
pub fn SaveFile.unlocked(self) -> SaveFile { SaveFile { contents: @contents } }

// Reads and locks the file, if there is one. Fails with `busy` if another game has it, and with the
// disk's reason if it can't be read or there's no telling whether it's there.
pub fn SaveFile.open(path: Path) -> SaveFile {
  // Nothing can be at a path that's invalid, as when a name is too long.
  is_taken = io.exists(path) catch io.Error { reason: :invalid, .. } { false }

  // What's there may be a link to a save that hasn't been made yet.
  if not is_taken or io.stat(path) is none { return SaveFile.missing() }
  file = lock(path)
  SaveFile { contents: file.read_all(max_bytes), locked: file }
}

// The file then has the old contents or the new, even after a crash. Fails with `busy` if another
// game has it, and with `changed` if it holds something that this one hasn't seen.
pub fn SaveFile.write(edit self, path: Path, contents: [u8]) {
  if io.stat(path) is none { return @replace(path, contents, :nothing) }
  @verify(path)
  @replace(path, contents, :writable)
}

// Fails unless the file holds what was last read or written. If it's a copy, this locks it.
pub fn SaveFile.verify(edit self, path: Path) {
  // The lock only keeps other games out, so a file that has it may still have been written to.
  if @locked is some(held) and is_at(held, path) { return @compare(held) }
  file = lock(path)
  @compare(file)
  @locked = file
}

fn SaveFile.compare(self, file: io.File) {
  if @contents != file.read_all(max_bytes) { fail file.error(:changed) }
}

// This is `io.save`, but it locks the new file before that gets its name. Otherwise a second game
// could take it in between.
fn SaveFile.replace(edit self, path: Path, contents: [u8], overwrite: Overwrite) {
  target = file_details.resolve_link(path)
  name = target.name() else fail io.error(path, :invalid)
  folder = match FileInfo.open_parent(target, :manage) {
    :ok(opened) => opened
    :failed(reason) => fail io.error(path, reason)
  }

  draft = match Disk.draft(folder, name.bytes, overwrite, none) {
    :ok(handle) => io.File.of(handle, path.display())
    :failed(reason) => fail io.error(path, reason)
  }

  publish(draft, contents) catch e {
    _ = Disk.unlink(draft.handle)
    fail e
  }

  @contents = contents
  @locked = draft
  @folder = folder
  io.sync_parent(target)
}

fn publish(draft: io.File, contents: [u8]) {
  hold(draft, :exclusive)
  draft.add(contents)
  draft.sync()
  match Disk.publish(draft.handle, even_if_canceled: true, stays_open: true) {
    :done => {}
    :failed(reason) => fail draft.error(reason)
    :timed_out | :canceled | :malformed => fail draft.error(:other)
  }
}

fn lock(path: Path) -> io.File {
  kind = io.stat(path)?.kind else fail io.error(path, :missing)
  if kind != :file {
    fail io.error(path, if kind == :folder { :is_folder } else { :not_file })
  }

  // A file that can only be read can only have a shared lock, so this also looks for others.
  writable: io.File? = io.open_to_write(path, create: false) catch _ { none }
  mode: system.Lock = if writable is none { :shared } else { :exclusive }
  file = take writable else io.open(path)
  hold(file, mode)

  // If it has been replaced since it was opened, another game has just saved.
  if Disk.is_locked(file.handle, 0, 1) is :locked or not is_at(file, path) {
    fail file.error(:busy)
  }

  file
}

fn hold(file: io.File, mode: system.Lock) {
  // On a disk that has no locks, it's better to save without one than not at all.
  if Disk.lock(file.handle, 0, 1, mode) is :failed(reason) and reason != :unsupported {
    fail file.error(reason)
  }
}

fn is_at(file: io.File, path: Path) -> Bool {
  io.stat(path) is some(found) and found.is_same_file(file.stat())
}
