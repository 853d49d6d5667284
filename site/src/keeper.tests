import random
import test_tabs { BrowserTab, becomes_true, css, open_tab, wait }
import vectors { vec2 }
import ./helpers {
  Account, account, bar, begin_again, blank_tab, figure_one, open_plate, pass_decades, reload, says,
  slide_to, years_credited,
}
import ./rules/season { Wall }

with test_tabs

const is_kept = "This browser is keeping this town for your next visit."
const is_dropped = "This town isn’t being kept now, but will be when you next use the page."
const is_numbered = "This town isn’t kept, since the address asks for a town by number."
const has_gone_on = "This town has gone on in another tab."
const was_lost = "The earlier town couldn’t be brought back, so this is a new one."

const town_21_as_it_opens =
  "Of 137 mm spread here, the rains have taken 73, leaving 64 in 10 coats."

fn kept_text(tab: BrowserTab) -> Text { tab.stored(:local, "town") else panic("nothing is kept") }
fn kept_bookmark(tab: BrowserTab) -> Bookmark { json.decode<Entry>(kept_text(tab)).bookmark }

// All that the page says, with the day of the year and the work on each wall.
fn showing(tab: BrowserTab) -> (Text, Text?, List<F64>) {
  (tab.screen(), tab.attribute(css(".today"), "style"), Wall.all.map(wall => bar(tab, wall)))
}

test "a paused town comes back exactly, and goes on as it would have" {
  set_time_limit(5m)
  tab = open_plate(address: "/")
  expect (says(tab, "#year"), says(tab, "#keeping"), says(tab, "#lost")) == ("Year 13", is_kept, "")
  tab.click("west wall")
  pass_decades(tab, 2)
  wait(12s)
  tab.click("south tower")
  tab.click("Pause")
  (before, text) = (showing(tab), kept_text(tab))
  pass_decades(tab, 1)
  never_left = (showing(tab), kept_bookmark(tab))

  tab.store(:local, "town", text)
  reload(tab)
  wait(2s)
  expect (says(tab, "#year"), says(tab, "#paused")) == ("Year 33", "(Paused.)")
  expect says(tab, "#promise").starts_with("The south tower is done for this year.")
  expect showing(tab) == before
  pass_decades(tab, 1)
  expect (showing(tab), kept_bookmark(tab)) == never_left
  expect years_credited(tab) == ["The coat of year 34"]
  tab.click("west wall")
  expect years_credited(tab) == ["The coat of year 13"]
}

test "a running town comes back close to where it was, still wet, and no time passes meanwhile" {
  set_time_limit(2m)
  tab = open_plate(address: "/")
  wait(10s)
  tab.close()
  wait(24h)
  back = open_plate(address: "/")
  expect (says(back, "#year"), says(back, "#paused")) == ("Year 13", "")
  expect says(back, "#happening") == "The town takes its baskets to the middle tower."
  expect figure_one.color_at(back, vec2(384.0, 203.0)).r < 130
}

test "a touch or a key is kept at once" {
  set_time_limit(2m)
  tab = open_plate(address: "/")
  figure_one.click(tab, vec2(703.0, 347.0))
  reload(tab)
  expect says(tab, "[aria-current=true]") == "north tower"
  expect says(tab, "#whereabouts") == "A slice at A, on the north tower, 4.9 m up and facing east."
  tab.press_in(css("#mosque"), "shift+down")
  reload(tab)
  expect says(tab, "#whereabouts") == "A slice at A, on the north tower, 3.9 m up and facing east."
  tab.press_in("west wall", "enter")
  reload(tab)
  expect says(tab, "[aria-current=true]") == "west wall"
}

test "after a reload amid hurried years, the town is in one of them and no longer hurries" {
  set_time_limit(2m)
  tab = open_plate(address: "/")
  tab.click("Let ten years pass")
  wait(2s)
  reload(tab)
  year = says(tab, "#year")
  expect ["Year 16", "Year 17", "Year 18", "Year 19"].has(year)
  wait(3s)
  expect says(tab, "#year") == year
}

test "a call that waited for the hurried years is kept as soon as it's answered" {
  set_time_limit(2m)
  tab = open_plate(address: "/")
  wait(500ms)
  tab.click("Next year")
  tab.click("north wall")
  expect becomes_true(1s, () => says(tab, "[aria-current=true]") == "north wall")
  reload(tab)
  expect (says(tab, "#year"), says(tab, "[aria-current=true]")) == ("Year 14", "north wall")
}

test "a numbered town neither reads nor changes the kept one" {
  set_time_limit(3m)
  tab = open_plate(address: "/")
  tab.click("Pause")
  pass_decades(tab, 2)
  (before, text) = (showing(tab), kept_text(tab))

  tab.visit("/?town=21")
  expect says(tab, "#year") == "Year 13"
  expect (says(tab, "#account"), says(tab, "#keeping")) == (town_21_as_it_opens, is_numbered)
  pass_decades(tab, 1)
  begin_again(tab)
  wait(2s)
  expect kept_text(tab) == text

  tab.visit("/")
  wait(500ms)
  expect says(tab, "#year") == "Year 33" and showing(tab) == before
}

test "beginning again replaces the kept town, but only once it's confirmed" {
  set_time_limit(3m)
  tab = open_plate(address: "/")
  tab.click("south tower")
  wait(15s)
  tab.click("south tower")
  tab.click("Begin again from bare brick")
  tab.click("Cancel")
  reload(tab)
  expect says(tab, "#promise") != "" and years_credited(tab) == ["The coat of year 13"]

  begin_again(tab)
  reload(tab)
  expect (says(tab, "#year"), says(tab, "#promise")) == ("Year 1", "")
  expect says(tab, "#account") == "The brick is waiting for its first coat."
  pass_decades(tab, 1)
  expect says(tab, "#year") == "Year 11" and years_credited(tab).is_empty()
}

test "if what's kept can't be read or makes no sense, a new town opens and the page says so" {
  set_time_limit(3m)
  tab = open_plate(address: "/")
  tab.click("Next year")
  wait(1s)
  text = kept_text(tab)
  for damaged in [
    Text("mud"),
    "",
    text.replace(`"year":14`, `"year":-5`),
    text.replace(`"seed":`, `"seed":100000`),
    text.replace(`"sliced_spot":`, `"sliced_spot":-`),
    text.replace(`"sliced_spot":`, `"sliced_spot":9000`),
  ] {
    tab.store(:local, "town", damaged)
    reload(tab)
    expect (says(tab, "#year"), says(tab, "#lost"), says(tab, "#keeping"))
      == ("Year 13", was_lost, is_kept)
    expect set_aside(tab) == damaged
  }

  mason = says(tab, "#mason")
  reload(tab)
  expect (says(tab, "#lost"), says(tab, "#mason")) == ("", mason)
}

test "if the browser refuses to keep the town, the page says so and works, until it relents" {
  set_time_limit(2m)
  tab = blank_tab()
  tab.set_storage_full(true)
  tab.visit("/")
  expect says(tab, "#keeping") == "This town isn’t being kept, since the browser won’t store it."
  begin_again(tab)
  tab.click("Next year")
  wait(1s)
  expect says(tab, "#year") == "Year 2" and says(tab, "#keeping") != is_kept

  tab.set_storage_full(false)
  wait(2s)
  expect says(tab, "#keeping") == is_kept
  reload(tab)
  expect says(tab, "#year") == "Year 2"
}

// Opens a paused town that has a handprint in year 13, as if it had been kept in a later year.
fn open_in_year(year: Int) -> BrowserTab {
  tab = open_plate(address: "/")
  tab.click("north wall")
  tab.click("Pause")
  tab.store(:local, "town", kept_text(tab).replace(`"year":13`, "\"year\":{year}"))
  tab.reload()
  tab
}

test "a town in year 2,000 comes back, even if the page is reloaded while it's on its way" {
  set_time_limit(10m)
  tab = open_in_year(2000)
  wait(5ms)
  expect says(tab, "#returning") == "Your town of year 2000 is coming back, coat by coat."
  expect not tab.is_visible("Next year") and not tab.is_visible("west wall")
  tab.click(css("#returning"))
  tab.reload()
  wait(1s)
  expect (says(tab, "#year"), says(tab, "#returning"), says(tab, "#lost")) == ("Year 2000", "", "")
  expect tab.is_visible("Next year") and tab.is_visible("west wall")
  expect says(tab, "#whereabouts").contains("north wall") and tab.is_visible("Go on")

  today = says(tab, "#account")
  tab.click("Look back")
  expect (says(tab, "#year"), says(tab, "#account")) == ("Year 1999, after the rains", today)
  slide_to(tab, 13, "before")
  expect says(tab, "#visitor") != ""
}

test "a town that was kept for two hundred years can be looked back on, and is left as it was" {
  set_time_limit(5m)
  tab = open_plate(address: "/")
  tab.click("Pause")
  seed = kept_bookmark(tab).town.seed
  text = kept_text(tab).replace(`"year":13`, `"year":213`).replace("\"seed\":{seed}", `"seed":21`)
  tab.store(:local, "town", text)
  reload(tab)
  (before, kept) = (showing(tab), kept_bookmark(tab))

  tab.click("Look back")
  tab.click("First stop")
  expect says(tab, "#account") == "The brick is waiting for its first coat."
  slide_to(tab, 100, "before")
  expect account(tab) == Account { spread: 919, taken: 409, left: 510, coats: 89 }
  tab.click("Latest stop")
  expect says(tab, "#year") == "Year 212, after the rains"
  expect account(tab) == Account { spread: 1417, taken: 901, left: 516, coats: 93 }
  tab.click("west wall")
  tab.click("south tower")
  wait(3s)
  expect kept_bookmark(tab) == kept
  tab.click("Back to today")
  expect (showing(tab), kept_bookmark(tab)) == (before, kept)
}

test "one can begin again while an old town is on its way, and then it never arrives" {
  set_time_limit(3m)
  tab = open_in_year(each(2000, Int.max_value()))
  expect says(tab, "#returning") != ""
  begin_again(tab)
  wait(2s)
  expect (says(tab, "#year"), says(tab, "#returning")) == ("Year 1", "")
  reload(tab)
  expect (says(tab, "#year"), says(tab, "#paused")) == ("Year 1", "")
}

test "an idle tab never overwrites the town of one that was used, even after that has closed" {
  set_time_limit(3m)
  (first, second) = (open_plate(address: "/"), open_plate(address: "/"))
  pass_decades(second, 1)
  second.close()
  wait(20s)
  expect is_overtaken(first)
  expect says(open_plate(address: "/"), "#year") == "Year 23"
}

test "an idle tab's save that lands just after another tab has taken over is put right" {
  set_time_limit(2m)
  (used, idle) = (open_plate(address: "/"), open_plate(address: "/"))
  late = kept_text(idle)
  begin_again(used)
  used.click("Pause")
  idle.store(:local, "town", late)
  wait(3s)
  expect kept_bookmark(used).town.season.year == 1
  expect says(used, "#keeping") == is_kept and is_overtaken(idle)
}

fn is_overtaken(tab: BrowserTab) -> Bool {
  tab.is_visible(has_gone_on)
    and tab.texts(css("button")) == ["Bring it here", "Begin again from bare brick"]
    and tab.count(css("canvas")) == 0
    and says(tab, "#keeping") != is_kept
}

fn bring_it_here(tab: BrowserTab) {
  tab.click("Bring it here")
  expect becomes_true(1s, () => says(tab, "#year") != "")
}

test "a forgotten tab can't lose the town that went on without it, and can bring it back" {
  set_time_limit(5m)
  (first, second) = (open_plate(address: "/"), open_plate(address: "/"))
  pass_decades(second, 5)
  second.close()
  first.click(css("h1"))
  first.press("down")
  wait(3s)
  expect kept_bookmark(first).town.season.year == 63 and is_overtaken(first)

  if each(false, true) { reload(first) } else { bring_it_here(first) }
  expect (says(first, "#year"), says(first, "#keeping")) == ("Year 63", is_kept)
}

test "an overtaken tab says so in sight, even if it had been scrolled to its foot" {
  set_time_limit(2m)
  (width, height) = each((1366, 768), (390, 800), (700, 300))
  first = open_plate(address: "/")
  first.resize(width, height)
  first.focus("Begin again from bare brick")
  first.hide()
  open_tab("/").close()
  first.show()
  expect becomes_true(2s, () => is_overtaken(first))
  for part in [css("p", text: has_gone_on), "Bring it here"] {
    box = first.bounding_box(part)
    expect box.x >= 0.0 and box.x + box.width <= F64(width)
    expect box.y >= 0.0 and box.y + box.height <= F64(height)
  }
}

test "an overtaken tab writes nothing, however soon it's used" {
  set_time_limit(3m)
  (first, second) = (open_plate(address: "/"), blank_tab())
  second.visit("/")
  if first.is_visible("west wall") { first.click("west wall") }
  wait(2s)
  expect (says(second, "#keeping"), says(second, "[aria-current=true]")) == (is_kept, "south tower")

  begin_again(second)
  begun = kept_bookmark(second).town
  first.click(css("h1"))
  third = open_plate(address: "/")
  expect (says(third, "#year"), kept_bookmark(third).town.seed) == ("Year 1", begun.seed)
  expect kept_text(third).contains(`"helped":[]`)
}

test "a tab that hasn't heard that it was overtaken writes nothing either" {
  set_time_limit(2m)
  other = open_tab("/", browser: "another")
  begin_again(other)
  others = kept_text(other)
  other.close()

  tab = open_plate(address: "/")
  tab.store(:local, "town", others, is_heard: false)
  if each(false, true) { tab.click("west wall") }
  wait(2s)
  expect kept_text(tab) == others and is_overtaken(tab)
}

test "two tabs that are left alone never trade the town, until it's brought back" {
  set_time_limit(3m)
  (first, second) = (open_plate(address: "/"), open_plate(address: "/"))
  for _ in 0..10 {
    wait(2s)
    expect is_overtaken(first) and says(second, "#keeping") == is_kept
  }

  bring_it_here(first)
  tick = kept_bookmark(first).town.season.tick
  expect 16 * season.ticks_per_second <= tick <= 22 * season.ticks_per_second
  wait(2s)
  expect is_overtaken(second) and says(first, "#keeping") == is_kept
}

test "beginning again in an overtaken tab replaces the kept town, but only once it's confirmed" {
  set_time_limit(3m)
  (first, second) = (open_plate(address: "/"), open_plate(address: "/"))
  first.click("Begin again from bare brick")
  first.click("Cancel")
  wait(2s)
  expect is_overtaken(first) and says(second, "#keeping") == is_kept

  begin_again(first)
  wait(2s)
  expect (says(first, "#year"), says(first, "#keeping")) == ("Year 1", is_kept)
  expect kept_bookmark(first).town.season.year == 1 and is_overtaken(second)
}

test "a tab goes on when the storage is emptied, and its next use keeps its town" {
  set_time_limit(3m)
  tab = open_plate(address: "/")
  pass_decades(tab, 1)
  seed = kept_bookmark(tab).town.seed
  tab.store(:local, "town", none, is_heard: each(false, true))
  wait(3s)
  expect says(tab, "#year") == "Year 23" and tab.stored(:local, "town") is none
  expect says(tab, "#keeping") != is_kept

  tab.click("Pause")
  expect says(tab, "#keeping") == is_kept
  reload(tab)
  expect (says(tab, "#year"), kept_bookmark(tab).town.seed) == ("Year 23", seed)
}

type Deed = open | reopen | close | call | hurry | use | idle | hide | begin_again | empty

test "whatever is done in several tabs, the kept town goes on until one begins again" {
  set_time_limit(10m)
  var dice = random.new(each(1..=4))
  var tabs: List<BrowserTab> = [open_plate(address: "/"), open_plate(address: "/")]
  var kept = kept_bookmark(tabs[0]).town, was_empty = false
  for _ in 0..20 {
    at = dice.below(tabs.size)
    (tab, deed) = (tabs[at], Deed.all[dice.below(Deed.all.size)])
    tab.show()
    has_figures = tab.is_visible("Next year")
    match deed {
      :open if tabs.size < 3 => tabs.push(open_plate(address: "/"))
      :close if tabs.size > 1 => tabs.remove(at).close()
      :reopen => if has_figures { reload(tab) } else { bring_it_here(tab) }
      :call if has_figures => tab.click(Wall.all[dice.below(season.wall_count)].title)
      :hurry if has_figures => tab.click("Next year")
      :idle => wait(2s)
      :hide => tab.hide()
      :begin_again => begin_again(tab)
      :empty => tab.store(:local, "town", none)
      else => tab.click(css("h1"))
    }

    wait(250ms * dice.below(3))
    now = tabs[0].stored(:local, "town")

    // Only a page that opens with nothing kept has a new town without being asked.
    is_new = deed == :begin_again or (deed is :open | :reopen and was_empty)
    was_empty = now is none
    later = json.decode<Entry>(now else continue).bookmark.town
    expect is_new or town.goes_on_from(kept, later)
    kept = later
  }
}

fn set_aside(tab: BrowserTab) -> Text? { tab.stored(:local, "town.unread") }

test "a kept town that can't be read is set aside, and opens once it's mended and put back" {
  set_time_limit(5m)
  first = open_plate(address: "/")
  pass_decades(first, 1)
  (text, caption) = (kept_text(first), says(first, "#account"))
  cut = text.first_bytes(text.size - 1)
  first.close()

  second = open_plate(address: "/", kept: cut)
  expect (says(second, "#year"), says(second, "#lost")) == ("Year 13", was_lost)
  pass_decades(second, 1)
  reload(second)
  begin_again(second)
  expect set_aside(second) == cut
  second.close()

  third = open_plate(address: "/", kept: "{cut}}")
  expect (says(third, "#year"), says(third, "#account")) == ("Year 23", caption)
}

test "what's damaged under an open page is set aside at its next use, or by beginning again" {
  set_time_limit(3m)
  (first, second) = (open_plate(address: "/"), open_plate(address: "/"))
  senseless = kept_text(second).replace(`"sliced_spot":`, `"sliced_spot":-`)
  second.store(:local, "town", senseless)
  wait(2s)
  expect kept_text(second) == senseless and says(second, "#keeping") != is_kept
  second.click("Pause")
  expect set_aside(second) == senseless and kept_bookmark(second).is_paused

  first.store(:local, "town", "mud")
  begin_again(first)
  expect set_aside(first) == "mud" and kept_bookmark(first).town.season.year == 1
}

test "pointing, the wheel and the browser's own keys aren't a use, and an arrow key is" {
  set_time_limit(3m)
  tab = open_plate(address: "/")
  tab.click("Pause")
  paused = kept_bookmark(tab)
  tab.store(:local, "town", none, is_heard: each(false, true))
  expect becomes_true(2s, () => says(tab, "#keeping") == is_dropped)

  tab.hover(css("#slice"))
  tab.scroll_by(css("#slice"), 0.0, 100.0)
  for key in ["ctrl+alt+right", "ctrl+right", "alt+down", "meta+down"] { tab.press(key) }
  wait(2s)
  expect tab.stored(:local, "town") is none and says(tab, "#keeping") == is_dropped

  tab.press("down")
  expect kept_bookmark(tab) == paused and paused.is_paused
  expect says(tab, "#keeping") == is_kept
}

test "any address that asks for a town opens one in year 13, and leaves the kept one alone" {
  set_time_limit(3m)
  tab = open_plate(address: "/")
  tab.click("Next year")
  wait(1s)
  text = kept_text(tab)
  tab.close()

  for asked in ["100021", "-99979", "mud", ""] {
    other = open_plate(address: "/?town={asked}")
    expect (says(other, "#year"), says(other, "#keeping")) == ("Year 13", is_numbered)
    if asked.to_int() is not none { expect says(other, "#account") == town_21_as_it_opens }
    other.click("Pause")
    wait(2s)
    expect kept_text(other) == text
    other.close()
  }
}
