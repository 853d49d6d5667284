// The one town that the browser keeps, and whether it's this tab's.
import json { Json }
import page
import router
import ./rules/town { Keepsake }

const storage_key = "town"

// Where a visit was left.
pub data Bookmark { town: Keepsake, sliced_spot: Int, is_paused: Bool }

// Each opening or use of a tab begins a new turn, so two tabs never write the same text.
data Entry { turn: Text, bookmark: Bookmark }
Entry is Json { is_saved = true }

pub type Finding = nothing | unreadable | bookmark(Bookmark)

pub table Standing | sentence: Str {
  kept             | "This browser is keeping this town for your next visit."
  numbered         | "This town isn’t kept, since the address asks for a town by number."
  refused          | "This town isn’t being kept, since the browser won’t store it."
  displaced        | "This town isn’t being kept now, since the browser keeps only the one last used."
}

pub var standing: Standing = if router.query("town") is none { :kept } else { :numbered }

var turn = ""
var displaced_turn: Text? = none

// This is what was stored just after this tab last tried to write.
var last_seen: Text? = none

pub fn find() -> Finding {
  if @standing == :numbered { return :nothing }
  text = Storage.get(:local, storage_key) else return :nothing
  :bookmark(json.try_decode<Entry>(text)?.bookmark else return :unreadable)
}

// Keeps this tab's town in place of any other.
pub fn take_over(bookmark: Bookmark) {
  if @standing == :numbered { return }
  stored = Storage.get(:local, storage_key)
  if stored != @last_seen { @displaced_turn = turn_of(stored) }
  @turn = page.uuid()
  write(bookmark)
}

// Brings the kept town up to date, but only if it's still this tab's.
pub fn update(bookmark: Bookmark) {
  if @standing is :numbered | :displaced { return }
  stored = Storage.get(:local, storage_key)
  if stored == @last_seen or is_late_write(stored) {
    write(bookmark)
  } else {
    @standing = :displaced
  }
}

// Storage has no lock, so an idle tab's last update can land just after this one has taken over.
fn is_late_write(stored: Text?) -> Bool {
  @displaced_turn is not none and turn_of(stored) == @displaced_turn
}

fn turn_of(stored: Text?) -> Text? { json.try_decode<Entry>(try stored)?.turn }

fn write(bookmark: Bookmark) {
  text = json.encode(Entry { turn: @turn, bookmark })
  is_stored = Storage.set(:local, storage_key, text)
  @standing = if is_stored { :kept } else { :refused }
  @last_seen = if is_stored { text } else { Storage.get(:local, storage_key) }
}
