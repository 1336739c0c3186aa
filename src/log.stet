// A station's log: a text with one commit on each line.
import ./change { Change }
import ./layout { Layout }
import ./record { Page }
import ./store { Store }
import ./trouble { explained }

const spacing = ascii_set(" \t")

// `line` counts all the file's lines from 1.
pub data Commit { line: Size, changes: List<Change> }

pub type Log { pub readonly commits: List<Commit> }

// Fails on the first line that's wrong whatever the pages hold.
pub fn Log.parse(text: [u8], layout: Layout) -> Log {
  var commits = List<Commit>()
  for index, line in text.split_inclusive('\n') {
    words = words_in(line)
    if words.is_empty() { continue }

    changes = explained(() => checked_changes(words, layout), line: index + 1)
    commits.push(Commit { line: index + 1, changes })
  }

  Log { commits }
}

// A comment has none.
fn words_in(line: [u8]) -> List<[u8]> {
  if line.starts_with("#") { return [] }
  body = line.strip_suffix("\r\n") else line.strip_suffix("\n") else line
  body.split_in(spacing).filter(word => not word.is_empty())
}

fn checked_changes(words: [[u8]], layout: Layout) -> List<Change> {
  changes = change.parse_all(words)
  change.check(layout, changes)
  changes
}

// The pages to write for one of the commits, if it's the chip's next.
pub fn Log.pages_for(self, at: Size, engine: Store) -> List<Page> {
  change.pages_for(@commits[at].changes, engine)
}
