// A station's log: a text with one commit on each line.
import ./change { Change }
import ./layout { Layout }
import ./mark { BadMark, Mark }
import ./record { Page }
import ./store { Store }
import ./trouble { explained }

const spacing = ascii_set(" \t")

// `line` counts all the file's lines from 1, and `mark` is of this commit and those before it.
pub data Commit { line: Size, changes: List<Change>, mark: Mark }

pub type Log { pub readonly commits: List<Commit>, pub readonly mark_page: Size? }

// Leaves out a last line that has no ending.
pub fn finished_lines(text: [u8]) -> [u8] {
  last = text.find_last('\n') else return []
  text[..last + 1]
}

// Fails on the first line that's wrong whatever the pages hold.
pub fn Log.parse(text: [u8], layout: Layout, mark_page: Size? = none) -> Log {
  if mark_page is some(page) { mark.check_page(layout, page) }

  var commits = List<Commit>(), latest = Mark {}
  for index, line in text.split_inclusive('\n') {
    words = words_in(line)
    if words.is_empty() { continue }

    changes = explained(() => checked_changes(words, layout, mark_page), line: index + 1)
    latest = latest.after(changes)
    commits.push(Commit { line: index + 1, changes, mark: latest })
  }

  Log { commits, mark_page }
}

// A comment has none.
fn words_in(line: [u8]) -> List<[u8]> {
  if line.starts_with("#") { return [] }
  body = line.strip_suffix("\r\n") else line.strip_suffix("\n") else line
  body.split_in(spacing).filter(word => not word.is_empty())
}

fn checked_changes(words: [[u8]], layout: Layout, mark_page: Size?) -> List<Change> {
  changes = change.parse_all(words)
  if mark_page is some(page) { mark.check_commit(layout, page, changes) }
  change.check(layout, changes)
  changes
}

// How many of the commits the chip has had. Without a mark, it's taken to have had none.
pub fn Log.played_on(self, engine: Store) -> Size {
  page = @mark_page else return 0
  held = engine.read(page)
  count = held.load_be64(0)
  if count > @commits.size or held != @mark_after(Size(count)).contents(engine.layout()) {
    fail BadMark.other_log(page)
  }

  Size(count)
}

fn Log.mark_after(self, count: Size) -> Mark {
  if count == 0 { Mark {} } else { @commits[count - 1].mark }
}

// The pages to write for one of the commits, if it's the chip's next. The mark is among them, so no
// cut can leave the one without the other.
pub fn Log.pages_for(self, at: Size, engine: Store) -> List<Page> {
  commit = @commits[at]
  var pages = change.pages_for(commit.changes, engine)
  if @mark_page is some(number) {
    pages.push(Page { number, contents: commit.mark.contents(engine.layout()) })
  }

  pages
}
