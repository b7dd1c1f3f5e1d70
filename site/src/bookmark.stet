// How far a quality lead has read a lot's history. The screen follows new entries, but being drawn
// isn't the same as being read.
import ../../src/history { ShownEntry }

// The screen first opened with `opened_with` entries, and has since added `saves` of its own.
pub type Bookmark { opened_with: Int, read_to: Int, saves: Int = 0 }
  claim @opened_with <= @read_to

pub fn Bookmark.new(entry_count: Int) -> Bookmark {
  Bookmark { opened_with: entry_count, read_to: entry_count }
}

pub fn Bookmark.mark_read(edit self, entry_number: Int) { @read_to = max(@read_to, entry_number) }

// Call this once the server has confirmed an entry that this screen sent.
pub fn Bookmark.count_save(edit self) { @saves += 1 }

// She needn't read what she has just entered here. But her name doesn't show that, since she may be
// signed in elsewhere too. So if more entries have it than this screen saved, it excuses none.
pub fn Bookmark.unread(self, entries: [ShownEntry]) -> List<ShownEntry> {
  // She's never asked to read an entry twice, so reading the last one always lets her sign.
  claim every entry in result { entry.number > @read_to }

  are_hers_from_here = entries.count(entry => @is_new_and_hers(entry)) <= @saves
  entries.filter(entry => entry.number > @read_to and not (entry.is_mine and are_hers_from_here))
}

fn Bookmark.is_new_and_hers(self, entry: ShownEntry) -> Bool {
  entry.is_mine and entry.number > @opened_with
}

// If nothing is left to read, then she has read each entry, or else made it on this screen.
// `made_here` has the numbers of those that really were, which the page is never told.
pub proof fn excuses_only_its_own(bookmark: Bookmark, entries: [ShownEntry], made_here: Set<Int>) {
  require every entry in entries {
    if made_here.has(entry.number) { entry.is_mine and entry.number > bookmark.opened_with }
  }

  require bookmark.saves <= entries.count(entry => made_here.has(entry.number))

  claim if bookmark.unread(entries).is_empty() {
    every entry in entries {
      entry.number <= bookmark.read_to or made_here.has(entry.number)
    }
  }
}
