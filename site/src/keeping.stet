// The one town that the browser keeps, and whether it's this tab's.
import json { Json }
import router
import ./rules/town { Keepsake }

const storage_key = "town"

// Where a visit was left.
pub data Bookmark { town: Keepsake, sliced_spot: Int, is_paused: Bool }
Bookmark is Json { is_saved = true }

pub type Finding = nothing | unreadable | bookmark(Bookmark)

pub table Standing | sentence: Str {
  kept             | "This browser is keeping this town for your next visit."
  numbered         | "This town isn’t kept, since the address asks for a town by number."
  refused          | "This town isn’t being kept, since the browser won’t store it."
}

pub var standing: Standing = if router.query("town") is none { :kept } else { :numbered }

pub fn find() -> Finding {
  if @standing == :numbered { return :nothing }
  text = Storage.get(:local, storage_key) else return :nothing
  :bookmark(json.try_decode<Bookmark>(text) else return :unreadable)
}

pub fn keep(bookmark: Bookmark) {
  if @standing == :numbered { return }
  @standing = if Storage.set(:local, storage_key, json.encode(bookmark)) { :kept } else { :refused }
}
