// The one town that the browser keeps, and whether this tab may write over it.
import json { Json }
import page
import ./rules/town { Keepsake }

const storage_key = "town"
const aside_key = "town.unread"

// Where a visit was left.
pub data Bookmark { town: Keepsake, sliced_spot: Int, is_paused: Bool }

// A tab begins a new tenure each time it takes the town, so two tabs never write the same text. The
// stored text has its older name for that.
data Entry { tenure: Text, bookmark: Bookmark }

Entry is Json {
  is_saved = true
  tenure as "turn"
}

pub type Finding = nothing | unreadable | bookmark(Bookmark)

pub table Standing | sentence: Str {
  kept             | "This browser is keeping this town for your next visit."
  numbered         | "This town isn’t kept, since the address asks for a town by number."
  refused          | "This town isn’t being kept, since the browser won’t store it."
  dropped          | "This town isn’t being kept now, but will be when you next use the page."
  overtaken        | "This town isn’t being kept here, since another tab has taken it up."
  reopening        | "The kept town is being opened again."
}

// A bookmark makes sense only if its town and its spot are among these.
pub data Bounds { town_count: Int, spot_count: Int }

// One tab's dealings with the kept town.
pub type Keeper {
  pub readonly standing: Standing,
  pub readonly found: Finding = :nothing,  // This is what was kept as the tab opened.
  bounds: Bounds,
  tenure: Text,
  overtaken_tenures: Set<Text> = Set(),
  last_seen: Text? = none,  // This is what was stored as it opened, or last tried to write.
}

// Takes up the kept town in one go, so that a tab that has it can't take it further meanwhile.
pub fn Keeper.new(bounds: Bounds, is_numbered: Bool) -> Keeper {
  var keeper = Keeper {
    standing: if is_numbered { :numbered } else { :kept },
    bounds,
    tenure: page.uuid(),
  }

  if is_numbered { return keeper }

  stored = Storage.get(:local, storage_key)
  keeper.last_seen = stored
  if keeper.entry_in(stored) is some(entry) {
    keeper.write(entry.bookmark)
    keeper.found = :bookmark(entry.bookmark)
  } else if stored is not none {
    keeper.found = :unreadable
  }

  keeper
}

// What was found is of no more use once it has come back, or been given up.
pub fn Keeper.forget_found(edit self) { @found = :nothing }

// Keeps this tab's town in place of any other.
pub fn Keeper.take_over(edit self, bookmark: Bookmark) {
  if @standing == :numbered { return }
  @tenure = page.uuid()
  @write(bookmark)
}

// Brings the kept town up to date, but only if it's still this tab's. If none is kept any more, it
// writes only if it `may_restore` one.
pub fn Keeper.update(edit self, bookmark: Bookmark, may_restore: Bool = false) {
  // Once a tab has been overtaken, it stays so, and writes nothing.
  claim if old @standing == :overtaken { Storage.set never called and @standing == :overtaken }

  // It never writes over a town that another tab has kept since this one took it.
  claim before Keeper.write(_, _) {
    last Storage.get(:local, storage_key) returned text and (old self).may_replace(text)
  }

  if @standing is :numbered | :overtaken | :reopening { return }
  stored = Storage.get(:local, storage_key)
  if stored == @last_seen or @is_late_write(stored) {
    @write(bookmark)
  } else if @entry_in(stored) is not none {
    @standing = :overtaken
  } else if may_restore {
    @tenure = page.uuid()
    @write(bookmark)
  } else {
    @standing = :dropped
  }
}

// Back and Forward can bring up a page just as it was left. It then gives way to the kept town,
// unless the browser hasn't got this one.
pub fn Keeper.come_back(edit self) {
  if @standing == :numbered { return }
  stored = Storage.get(:local, storage_key)
  has_only_copy = stored is none or (@standing == :refused and stored == @last_seen)
  if @standing == :overtaken or not has_only_copy { @standing = :reopening }
}

spec fn Keeper.may_replace(self, stored: Text?) -> Bool {
  if @entry_in(stored) is some(entry) {
    stored == @last_seen or @overtaken_tenures.has(entry.tenure)
  }
}

// Storage has no lock, so a tab's last update can land just after this one has overtaken it.
fn Keeper.is_late_write(self, stored: Text?) -> Bool {
  @entry_in(stored) is some(entry) and @overtaken_tenures.has(entry.tenure)
}

fn Keeper.entry_in(self, stored: Text?) -> Entry? {
  entry = try json.try_decode<Entry>(try stored)
  makes_sense = 0 <= entry.bookmark.town.seed < @bounds.town_count
    and 0 <= entry.bookmark.sliced_spot < @bounds.spot_count
  if makes_sense { entry } else { none }
}

fn Keeper.write(edit self, bookmark: Bookmark) {
  // What isn't a town is never written over until it has been set aside, and no town is ever
  // set aside in its place.
  claim before Storage.set(_, key, value) {
    last Storage.get(:local, storage_key) returned there
      and if there is none or (old self).entry_in(there) is not none {
        key == storage_key
      } else {
        (key == aside_key and value == there) or Storage.set(:local, aside_key, there) returned true
      }
  }

  stored = Storage.get(:local, storage_key)
  replaced = @entry_in(stored)
  if stored is not none and replaced is none {
    was_set_aside = Storage.set(:local, aside_key, stored)
    if not was_set_aside { return @note_refusal(stored) }
  }

  text = json.encode(Entry { tenure: @tenure, bookmark })
  was_written = Storage.set(:local, storage_key, text)
  if not was_written { return @note_refusal(stored) }

  @standing = :kept
  @last_seen = text
  if replaced is some(entry) and entry.tenure != @tenure { @overtaken_tenures.add(entry.tenure) }
}

fn Keeper.note_refusal(edit self, still_stored: Text?) {
  @standing = :refused
  @last_seen = still_stored
}
