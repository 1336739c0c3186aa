// A station's log: a text with one commit on each line.
import ./change { Change }
import ./layout { Layout }
import ./mark { BadMark, Mark }
import ./record { Page }
import ./request
import ./store { Store }
import ./trouble { Complaint, explained }

const spacing = ascii_set(" \t")

// `line` counts all the file's lines from 1, and `mark` is of this commit and those before it.
pub data Commit { line: Size, changes: List<Change>, mark: Mark }

pub type Log {
  pub readonly commits: List<Commit>,
  pub readonly mark_page_number: Size?,
  pub readonly has_unfinished_line: Bool,
}
  claim every at in 0..@commits.size { @commits[at].mark.count == at + 1 }

// Whether the commit is right for this layout, and leaves room for the mark and doesn't name it.
spec fn is_playable(layout: Layout, changes: [Change], mark_page_number: Size?) -> Bool {
  change.is_well_formed(layout, changes)
    and if mark_page_number is some(page) {
      changes.size < layout.largest_commit() and every given in changes { given.page != page }
    }
}

pub spec fn Log.fits(self, layout: Layout) -> Bool {
  (if @mark_page_number is some(page) { page < layout.pages and layout.page_size >= 12 })
    and every commit in @commits { is_playable(layout, commit.changes, @mark_page_number) }
}

// Whether these pages have the mark of just this many of the log's commits.
pub spec fn Log.is_marked(self, layout: Layout, contents: [[u8]], count: Size) -> Bool {
  page = @mark_page_number else return false
  if page >= contents.size or count > @commits.size { return false }
  expected = if count == 0 { Mark {} } else { @commits[count - 1].mark }
  contents[page] == expected.bytes(layout) or contents[page] == expected.older_bytes(layout)
}

// Fails on the first line that's wrong whatever the pages hold.
pub fn Log.parse(text: [u8], layout: Layout, mark_page_number: Size? = none) -> Log {
  claim if succeeds {
    result.mark_page_number == mark_page_number and result.fits(layout)
  }

  claim if succeeds {
    every at in 1..text.size { text[at - 1] != '\r' or text[at] == '\n' }
  }

  if mark_page_number is some(page) { mark.check_page(layout, page) }

  var commits = List<Commit>(), latest = Mark {}, has_unfinished_line = false
  var start = 0, number: Size = 0
  while start < text.size {
    invariant start == 0 or start == text.size or text[start - 1] == '\n'

    line = first_line(text[start..])
    start += line.size
    number += 1
    explained(() => check_no_stray_cr(line), line: number)

    // A marked log may still be being written, so a last line with no ending is left out of it.
    has_unfinished_line = mark_page_number is not none and not line.ends_with("\n")
    if has_unfinished_line { break }

    words = words_in(line)
    if words.is_empty() { continue }

    changes = explained(() => checked_changes(words, layout, mark_page_number), line: number)
    latest = latest.after(changes)
    commits.push(Commit { line: number, changes, mark: latest })
  }

  Log { commits, mark_page_number, has_unfinished_line }
}

// With its LF, if it has one.
fn first_line(text: [u8]) -> [u8] {
  end = text.find('\n') else return text
  text[..end + 1]
}

// A CR at the very end of the log isn't stray, since it may still get its LF.
fn check_no_stray_cr(line: [u8]) {
  for at in 1..line.size {
    if line[at - 1] == '\r' and line[at] != '\n' {
      message = "a CR isn't followed by LF, and lines have to end in LF or CRLF"
      fail Complaint { trouble: :request, message }
    }
  }
}

// A comment has none.
fn words_in(line: [u8]) -> List<[u8]> {
  if line.starts_with("#") { return [] }
  body = line.strip_suffix("\r\n") else line.strip_suffix("\n") else line
  body.split_in(spacing).filter(word => not word.is_empty())
}

fn checked_changes(words: [[u8]], layout: Layout, mark_page_number: Size?) -> List<Change> {
  changes = change.parse_all(words)
  if mark_page_number is some(page) { mark.check_commit(layout, page, changes) }
  change.check(layout, changes)
  changes
}

// How many of the commits the chip has had. Without a mark, it's taken to have had none.
pub fn Log.played_on(self, engine: Store) -> Size {
  spec layout = engine.counters.layout
  claim if engine.is_sound() and @fits(layout) and @mark_page_number is not none {
    every count: Size {
      (succeeds and result == count) == @is_marked(layout, engine.contents(), count)
    }
  }

  page = @mark_page_number else return 0
  held = engine.read(page)
  count = held.load_be64(0)

  // Either format of mark begins with its count, so no other count can be the marked one.
  prove if engine.is_sound() and @fits(layout) {
    every marked: Size {
      if @is_marked(layout, engine.contents(), marked) { marked == count }
    }
  }

  if count > @commits.size or not @mark_after(Size(count)).is_in(engine.layout(), held) {
    fail BadMark.other_log(page)
  }

  Size(count)
}

fn Log.mark_after(self, count: Size) -> Mark {
  if count == 0 { Mark {} } else { @commits[count - 1].mark }
}

// The page that marks this many commits, unless the log has no mark.
pub fn Log.mark_page_after(self, count: Size, layout: Layout) -> Page? {
  Page { number: try @mark_page_number, contents: @mark_after(count).contents(layout) }
}

// The pages to write for one of the commits, if it's the chip's next. The mark is among them, so no
// cut can leave the one without the other.
//
// If every change is left out, there are none, and a later commit's mark counts this one too. But
// the last commit has no later one, and the next run mustn't play it again, so it keeps its mark.
//
// `Rehearsal.play` in forecast.stet is a twin of this, which picks the same pages. So a change here
// needs the same change there. They're kept apart, and forecast.tests compares them.
pub fn Log.pages_for(self, at: Size, engine: Store, if_changed: Bool = false) -> List<Page> {
  spec layout = engine.counters.layout
  claim if engine.is_sound() and @fits(layout) {
    (succeeds and request.is_valid(layout, result)) or fails change.BadChange(:overflow(_))
  }

  claim if succeeds {
    given = change.pages_for(@commits[at].changes, engine)
    kept = if if_changed { change.without_unchanged(given, engine) } else { given }
    can_wait = if_changed and kept.is_empty() and at < @commits.size - 1
    if @mark_page_number is some(number) and not can_wait {
      result.size == kept.size + 1
        and result[..kept.size] == kept
        and result[kept.size].number == number
        and result[kept.size].contents == @commits[at].mark.bytes(layout)
    } else {
      result == kept
    }
  }

  var pages = change.pages_for(@commits[at].changes, engine)
  if if_changed {
    pages = change.without_unchanged(pages, engine)
    if pages.is_empty() and at + 1 < @commits.size { return [] }
  }

  if @mark_page_after(at + 1, engine.layout()) is some(page) { pages.push(page) }
  pages
}
