// What a tab may write over, when there are several or the storage is full or damaged.
import random
import test_tabs { BrowserTab, becomes_true, css, open_tab, wait }
import ./helpers { begin_again, blank_tab, open_plate, pass_decades, reload, says }
import ./rules/season { Wall }

with test_tabs

pub const is_kept = "This browser is keeping this town for your next visit."
const has_gone_on = "This town has gone on in another tab."
const was_lost = "The earlier town couldn’t be brought back, so this is a new one."

pub fn kept_text(tab: BrowserTab) -> Text {
  tab.stored(:local, "town") else panic("nothing is kept")
}

pub fn kept_bookmark(tab: BrowserTab) -> Bookmark { json.decode<Entry>(kept_text(tab)).bookmark }

fn set_aside(tab: BrowserTab) -> Text? { tab.stored(:local, "town.unread") }

fn is_overtaken(tab: BrowserTab) -> Bool {
  tab.is_visible(has_gone_on)
    and tab.texts(css("button")) == ["Bring it here", "Begin again from bare brick"]
    and tab.count(css("canvas")) == 0
    and says(tab, "#keeping") != is_kept
}

fn bring_it_here(tab: BrowserTab) {
  tab.click("Bring it here")
  expect becomes_true(1s, () => says(tab, "#year") != "")
}

test "the stored text has the names that older pages wrote" {
  text = kept_text(open_plate(address: "/"))
  for name in ["turn", "bookmark", "town", "seed", "season", "is_visitors", "helped"] {
    expect text.contains("\"{name}\":")
  }
}

test "if the browser refuses to keep the town, the page says so and works, until it relents" {
  set_time_limit(2m)
  tab = blank_tab()
  tab.set_storage_full(true)
  tab.visit("/")
  expect says(tab, "#keeping") == "This town isn’t being kept, since the browser won’t store it."
  begin_again(tab)
  tab.click("Next year")
  wait(1s)
  expect says(tab, "#year") == "Year 2" and says(tab, "#keeping") != is_kept

  tab.set_storage_full(false)
  wait(2s)
  expect says(tab, "#keeping") == is_kept
  reload(tab)
  expect says(tab, "#year") == "Year 2"
}

test "an overtaken tab stays overtaken, even after the tab that overtook it has closed" {
  set_time_limit(3m)
  (first, second) = (open_plate(address: "/"), open_plate(address: "/"))
  pass_decades(second, 1)
  second.close()
  wait(20s)
  expect is_overtaken(first)
  expect says(open_plate(address: "/"), "#year") == "Year 23"
}

test "a tab's last save that lands just after it was overtaken is put right" {
  set_time_limit(2m)
  (first, second) = (open_plate(address: "/"), open_plate(address: "/"))
  late = kept_text(second)
  begin_again(first)
  first.click("Pause")
  second.store(:local, "town", late)
  wait(3s)
  expect kept_bookmark(first).town.season.year == 1
  expect says(first, "#keeping") == is_kept and is_overtaken(second)
}

test "a forgotten tab can't lose the town that went on without it, and can bring it back" {
  set_time_limit(5m)
  (first, second) = (open_plate(address: "/"), open_plate(address: "/"))
  pass_decades(second, 5)
  second.close()
  first.click(css("h1"))
  first.press("down")
  wait(3s)
  expect kept_bookmark(first).town.season.year == 63 and is_overtaken(first)

  if each(false, true) { reload(first) } else { bring_it_here(first) }
  expect (says(first, "#year"), says(first, "#keeping")) == ("Year 63", is_kept)
}

test "an overtaken tab says so in sight, even if it had been scrolled to its foot" {
  set_time_limit(2m)
  (width, height) = each((1366, 768), (390, 800), (700, 300))
  first = open_plate(address: "/")
  first.resize(width, height)
  first.focus("Begin again from bare brick")
  first.hide()
  open_tab("/").close()
  first.show()
  expect becomes_true(2s, () => is_overtaken(first))
  for part in [css("p", text: has_gone_on), "Bring it here"] {
    box = first.bounding_box(part)
    expect box.x >= 0.0 and box.x + box.width <= F64(width)
    expect box.y >= 0.0 and box.y + box.height <= F64(height)
  }
}

test "an overtaken tab writes nothing, however soon it's used" {
  set_time_limit(3m)
  (first, second) = (open_plate(address: "/"), blank_tab())
  second.visit("/")
  if first.is_visible("west wall") { first.click("west wall") }
  wait(2s)
  expect (says(second, "#keeping"), says(second, "[aria-current=true]")) == (is_kept, "south tower")

  begin_again(second)
  begun = kept_bookmark(second).town
  first.click(css("h1"))
  third = open_plate(address: "/")
  expect (says(third, "#year"), kept_bookmark(third).town.seed) == ("Year 1", begun.seed)
  expect kept_text(third).contains(`"helped":[]`)
}

test "a tab that hasn't heard that it was overtaken writes nothing either" {
  set_time_limit(2m)
  other = open_tab("/", browser: "another")
  begin_again(other)
  others = kept_text(other)
  other.close()

  tab = open_plate(address: "/")
  tab.store(:local, "town", others, is_heard: false)
  if each(false, true) { tab.click("west wall") }
  wait(2s)
  expect kept_text(tab) == others and is_overtaken(tab)
}

test "two tabs that are left alone never trade the town, until it's brought back" {
  set_time_limit(3m)
  (first, second) = (open_plate(address: "/"), open_plate(address: "/"))
  for _ in 0..10 {
    wait(2s)
    expect is_overtaken(first) and says(second, "#keeping") == is_kept
  }

  bring_it_here(first)
  tick = kept_bookmark(first).town.season.tick
  expect 16 * season.ticks_per_second <= tick <= 22 * season.ticks_per_second
  wait(2s)
  expect is_overtaken(second) and says(first, "#keeping") == is_kept
}

test "beginning again in an overtaken tab replaces the kept town, but only once it's confirmed" {
  set_time_limit(3m)
  (first, second) = (open_plate(address: "/"), open_plate(address: "/"))
  first.click("Begin again from bare brick")
  first.click("Cancel")
  wait(2s)
  expect is_overtaken(first) and says(second, "#keeping") == is_kept

  begin_again(first)
  wait(2s)
  expect (says(first, "#year"), says(first, "#keeping")) == ("Year 1", is_kept)
  expect kept_bookmark(first).town.season.year == 1 and is_overtaken(second)
}

type Deed = open | reopen | close | call | hurry | use | idle | hide | begin_again | empty

test "whatever is done in several tabs, the kept town goes on until one begins again" {
  set_time_limit(10m)
  var dice = random.new(each(1..=4))
  var tabs: List<BrowserTab> = [open_plate(address: "/"), open_plate(address: "/")]
  var kept = kept_bookmark(tabs[0]).town, was_empty = false
  for _ in 0..20 {
    at = dice.below(tabs.size)
    (tab, deed) = (tabs[at], Deed.all[dice.below(Deed.all.size)])
    tab.show()
    has_figures = tab.is_visible("Next year")
    match deed {
      :open if tabs.size < 3 => tabs.push(open_plate(address: "/"))
      :close if tabs.size > 1 => tabs.remove(at).close()
      :reopen => if has_figures { reload(tab) } else { bring_it_here(tab) }
      :call if has_figures => tab.click(Wall.all[dice.below(season.wall_count)].title)
      :hurry if has_figures => tab.click("Next year")
      :idle => wait(2s)
      :hide => tab.hide()
      :begin_again => begin_again(tab)
      :empty => tab.store(:local, "town", none)
      else => tab.click(css("h1"))
    }

    wait(250ms * dice.below(3))
    now = tabs[0].stored(:local, "town")

    // Only a page that opens with nothing kept has a new town without being asked.
    is_new = deed == :begin_again or (deed is :open | :reopen and was_empty)
    was_empty = now is none
    later = json.decode<Entry>(now else continue).bookmark.town
    expect is_new or town.goes_on_from(kept, later)
    kept = later
  }
}

test "if what's kept can't be read or makes no sense, a new town opens and the page says so" {
  set_time_limit(3m)
  tab = open_plate(address: "/")
  tab.click("Next year")
  wait(1s)
  text = kept_text(tab)
  for damaged in [
    Text("mud"),
    "",
    text.replace(`"year":14`, `"year":-5`),
    text.replace(`"seed":`, `"seed":100000`),
    text.replace(`"sliced_spot":`, `"sliced_spot":-`),
    text.replace(`"sliced_spot":`, `"sliced_spot":9000`),
  ] {
    tab.store(:local, "town", damaged)
    reload(tab)
    expect (says(tab, "#year"), says(tab, "#lost"), says(tab, "#keeping"))
      == ("Year 13", was_lost, is_kept)
    expect set_aside(tab) == damaged
  }

  mason = says(tab, "#mason")
  reload(tab)
  expect (says(tab, "#lost"), says(tab, "#mason")) == ("", mason)
}

test "a kept town that can't be read is set aside, and opens once it's mended and put back" {
  set_time_limit(5m)
  first = open_plate(address: "/")
  pass_decades(first, 1)
  (text, caption) = (kept_text(first), says(first, "#account"))
  cut = text.first_bytes(text.size - 1)
  first.close()

  second = open_plate(address: "/", kept: cut)
  expect (says(second, "#year"), says(second, "#lost")) == ("Year 13", was_lost)
  pass_decades(second, 1)
  reload(second)
  begin_again(second)
  expect set_aside(second) == cut
  second.close()

  third = open_plate(address: "/", kept: "{cut}}")
  expect (says(third, "#year"), says(third, "#account")) == ("Year 23", caption)
}

test "what's damaged under an open page is set aside at its next use, or by beginning again" {
  set_time_limit(3m)
  (first, second) = (open_plate(address: "/"), open_plate(address: "/"))
  senseless = kept_text(second).replace(`"sliced_spot":`, `"sliced_spot":-`)
  second.store(:local, "town", senseless)
  wait(2s)
  expect kept_text(second) == senseless and says(second, "#keeping") != is_kept
  second.click("Pause")
  expect set_aside(second) == senseless and kept_bookmark(second).is_paused

  first.store(:local, "town", "mud")
  begin_again(first)
  expect set_aside(first) == "mud" and kept_bookmark(first).town.season.year == 1
}
