// Where --save writes the page, and what it may replace there: any file but the mix of connections,
// or a page that has changed since it was read.
import cli
import file_changes { Snapshot }
import io
import ./page { Page, Plan }
import ./page_csv

pub type Destination { name: cli.File, page: Input, was_page: Bool, mix: Input? }

// Whatever was at the destination is intact.
pub data NotSaved { reason: Text }

// Call this before the page is read. Later it may be gone, and then nothing shows where it was.
// It fails if `name` leads to the mix, so that no search is wasted.
pub fn Destination.new(name: cli.File, page_name: cli.File, mix_name: cli.File?) -> Destination
    uses files.read {
  page = Input(page_name)
  to = Destination {
    name,
    was_page: page.is_at(name),
    page,
    mix: mix_name.map(file => Input(file)),
  }

  if to.is_mix() {
    fail NotSaved { reason: "{name.text()} is the mix of connections" }
  }

  to
}

// Writes the page with this plan. `as_read` is the text that the page was parsed from.
pub fn Destination.save(self, page: Page, plan: Plan, as_read: Str) {
  (path, text) = (@name.path(), page_csv.format(page, plan))

  // It wasn't at first, but files can move during a long search.
  if @is_mix() {
    fail NotSaved { reason: "{@name.text()}: it's the mix of connections" }
  }

  {
    if @is_page() {
      if regular_file_at(@name) is none { fail io.error(path, :changed) }
      Snapshot { bytes: copy as_read.bytes }.replace_if_unchanged(path, text)
    } else {
      io.save_or_print(path, add => add(text))
    }
  } catch e {
    if e.reason is :changed {
      fail NotSaved { reason: "{@name.text()}: it changed during the run" }
    }

    fail NotSaved { reason: "{e.unquoted()}" }
  }
}

fn Destination.is_mix(self) -> Bool { @mix is some(mix) and mix.is_at(@name) }

// Standard output is added to, and never replaced, whatever file it leads to.
fn Destination.is_page(self) -> Bool {
  @name.text() is not "/dev/stdout" | "/dev/fd/1" and (@was_page or @page.is_at(@name))
}

// A pipe or a terminal holds nothing to lose. A path that can't be looked up can't be read or saved
// to either, and that call says why.
fn regular_file_at(name: cli.File) -> io.Stat? {
  stat = try (io.stat(name.path()) catch _ { none })
  if stat.kind is :file { stat } else { none }
}

// A file that the run reads. It's kept open, so that no new file can take on its identity.
type Input { name: cli.File, opened: io.File? }

fn Input.new(name: cli.File) -> Input {
  if regular_file_at(name) is none { return Input { name, opened: none } }
  Input { name, opened: io.open(name.path()) catch _ { none } }
}

// Says whether `other` leads to this file, even if it has moved, or to the one that now has its
// name.
fn Input.is_at(self, other: cli.File) -> Bool {
  there = regular_file_at(other) else return false
  if regular_file_at(@name) is some(named) and named.is_same_file(there) { return true }
  @opened is some(file) and (file.stat().is_same_file(there) catch _ { true })
}
