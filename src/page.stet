// A page's files, and the plan by which a browser fetches them.
import ./units { Amount, max_amount }

// A file's position in its page's list.
pub type FileId = Size

pub const document: FileId = 0

pub table Kind | uses_main_thread: Bool | verb: Str {
  document     | true                   | "parse"
  style        | true                   | "parse"
  script       | true                   | "run"
  data         | true                   | "parse"
  font         | false                  | "decode"
  image        | false                  | "decode"
}

// What the advice may change about how a file is fetched. Its timing is whether that's early.
pub table Freedom | of_priority: Bool | of_timing: Bool {
  both            | true              | true
  priority        | true              | false
  early           | false             | true
  nothing         | false             | false
}

pub data File {
  name: Text,
  kind: Kind,
  bytes: Amount,
  cost: Amount,  // Ticks of processing on the office machine.
  revealed_by: FileId?,
  is_needed: Bool,         // The page is usable once all such files are processed.
  is_marked_needed: Bool,  // What its row says. A file that leads to a needed one is needed anyway.
  may_change: Freedom = :both,
}

pub data Page { files: List<File> } where is_well_formed(files)

// The document comes first, and every other file comes after the one that reveals it. So there are
// no cycles, and every file is discovered in the end.
fn is_well_formed(files: [File]) -> Bool {
  first = files.first() else return false
  for id in 1..files.size {
    parent = files[id].revealed_by else return false
    if parent >= id { return false }
  }

  first.revealed_by is none and first.is_needed and files.sum(file => file.bytes) <= max_amount
}

pub fn Page.total_bytes(self) -> Int { @files.sum(file => file.bytes) }

// Active downloads share the bandwidth in proportion to their weights.
pub table Priority | weight: Int {
  low              | 1
  normal           | 4
  high             | 16
}

// A round offers each download as many bytes as its weight.
pub fn Priority.rounds_for(self, bytes: Amount) -> Int { bytes.ceil_div(@weight) }

pub data Fetch { priority: Priority = :normal, is_early: Bool = false }

// How each file is fetched, by FileId.
pub type Plan = List<Fetch>

pub fn early_count(plan: [Fetch]) -> Int { plan.count(fetch => fetch.is_early) }
