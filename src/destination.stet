// Where --save writes the page, and what it may replace there.
import cli
import file_changes { Snapshot }
import io

// A pipe or a terminal holds nothing to lose. A path that can't be looked up can't be read or saved
// to either, and that call says why.
fn regular_file_at(name: cli.File) -> io.Stat? {
  stat = try (io.stat(name.path()) catch _ { none })
  if stat.kind is :file { stat } else { none }
}

// A file that the run reads. It's kept open, so that no new file can take on its identity.
type Input { name: cli.File, opened: io.File? }

fn Input.new(name: cli.File) -> Input {
  if regular_file_at(name) is none { return Input { name, opened: none } }
  Input { name, opened: io.open(name.path()) catch _ { none } }
}

// Says whether `other` leads to this file, even if it has moved, or to the one that now has its
// name.
fn Input.is_at(self, other: cli.File) -> Bool {
  there = regular_file_at(other) else return false
  if regular_file_at(@name) is some(named) and named.is_same_file(there) { return true }
  @opened is some(file) and (file.stat().is_same_file(there) catch _ { true })
}

pub type Destination { pub readonly name: cli.File, page: Input, was_page: Bool, mix: Input? }

// Call this before the page is read. Later it may be gone, and then nothing shows where it was.
pub fn Destination.new(name: cli.File, page_name: cli.File, mix_name: cli.File?) -> Destination
    uses files.read {
  page = Input(page_name)
  Destination { name, was_page: page.is_at(name), page, mix: mix_name.map(file => Input(file)) }
}

pub fn Destination.is_mix(self) -> Bool { @mix is some(mix) and mix.is_at(@name) }

// This is added to, and never replaced, whatever file it leads to.
fn Destination.is_standard_output(self) -> Bool { @name.text() is "/dev/stdout" | "/dev/fd/1" }

// Fails with `changed` rather than replace a page that doesn't hold just `as_read`.
pub fn Destination.write(self, text: Str, as_read: Str) {
  path = @name.path()
  if @is_standard_output() or not (@was_page or @page.is_at(@name)) {
    io.save_or_print(path, add => add(text))
    return
  }

  if regular_file_at(@name) is none { fail io.error(path, :changed) }
  Snapshot { bytes: copy as_read.bytes }.replace_if_unchanged(path, text)
}
