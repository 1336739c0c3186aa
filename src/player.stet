// One run through a log's commits. A forecast's Rehearsal has to make the same choices.
import ./change
import ./chip { Chip }
import ./log { Log }
import ./store { Store, WornOut }

// The mark is behind if the latest line had nothing left, and so made no commit.
pub type Player { log: read Log, if_changed: Bool, is_mark_behind: Bool = false }

pub fn Player.new(log: Log, if_changed: Bool) -> Player { Player { log, if_changed } }

// Plays the commit that's next. `save` is as for `Store.commit`.
pub fn Player.play<E>(edit self, at: Size, edit engine: Store, save: fn(Chip, [Size]) fails E) {
  pages = @log.pages_for(at, engine, @if_changed) catch stop {
    @catch_up(at, edit engine, save)
    fail stop
  }

  change.commit_remaining(@log.commits[at].changes, pages, edit engine, save) catch WornOut(worn) {
    @catch_up(at, edit engine, save)
    fail worn
  }

  @is_mark_behind = pages.is_empty()
}

// Marks the commits before the one that stops the run, so that the next run doesn't play them
// again. If the chip is too worn for that, the user still has to hear of what stopped it.
fn Player.catch_up<E>(self, count: Size, edit engine: Store, save: fn(Chip, [Size]) fails E) {
  if @is_mark_behind and @log.mark_page_after(count, engine.layout()) is some(page) {
    engine.commit([page], save) catch WornOut(_) {}
  }
}
