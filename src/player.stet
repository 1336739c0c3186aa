// One run through a log's commits, on a real chip or on a forecast's copy.
import ./change
import ./chip { Chip }
import ./log { Log }
import ./store { Store, WornOut }

pub type Player { log: read Log, if_changed: Bool }

pub fn Player.new(log: Log, if_changed: Bool) -> Player { Player { log, if_changed } }

// Plays the commit that's next. `save` is as for `Store.commit`.
pub fn Player.play<E>(self, at: Size, edit engine: Store, save: fn(Chip, [Size]) fails E) {
  pages = @log.pages_for(at, engine, @if_changed)

  // With no pages, this only finishes what a cut left undone, which the line may not need.
  engine.commit(pages, save) catch WornOut(worn) {
    if not pages.is_empty() or change.names_unfinished(@log.commits[at].changes, engine) {
      fail worn
    }
  }
}
