// Which town the page opens, and when it's saved.
import test_tabs { BrowserTab, becomes_true, css, wait }
import vectors { vec2 }
import ./helpers {
  Account, account, bar, begin_again, figure_one, open_plate, pass_decades, reload, says, slide_to,
  years_credited,
}
import ./keeper { is_kept, kept_bookmark, kept_text }
import ./rules/season { Wall }

with test_tabs

const is_dropped = "This town isn’t being kept now, but will be when you next use the page."
const is_numbered = "This town isn’t kept, since the address asks for a town by number."

const town_21_as_it_opens =
  "Of 137 mm spread here, the rains have taken 73, leaving 64 in 10 coats."

// All that the page says, with the day of the year and the work on each wall.
fn showing(tab: BrowserTab) -> (Text, Text?, List<F64>) {
  (tab.screen(), tab.attribute(css(".today"), "style"), Wall.all.map(wall => bar(tab, wall)))
}

test "a paused town comes back exactly, and goes on as it would have" {
  set_time_limit(5m)
  tab = open_plate(address: "/")
  expect (says(tab, "#year"), says(tab, "#keeping"), says(tab, "#lost")) == ("Year 13", is_kept, "")
  tab.click("west wall")
  pass_decades(tab, 2)
  wait(12s)
  tab.click("south tower")
  tab.click("Pause")
  (before, text) = (showing(tab), kept_text(tab))
  pass_decades(tab, 1)
  never_left = (showing(tab), kept_bookmark(tab))

  tab.store(:local, "town", text)
  reload(tab)
  wait(2s)
  expect (says(tab, "#year"), says(tab, "#paused")) == ("Year 33", "(Paused.)")
  expect says(tab, "#promise").starts_with("The south tower is done for this year.")
  expect showing(tab) == before
  pass_decades(tab, 1)
  expect (showing(tab), kept_bookmark(tab)) == never_left
  expect years_credited(tab) == ["The coat of year 34"]
  tab.click("west wall")
  expect years_credited(tab) == ["The coat of year 13"]
}

test "a running town comes back close to where it was, still wet, and no time passes meanwhile" {
  set_time_limit(2m)
  tab = open_plate(address: "/")
  wait(10s)
  tab.close()
  wait(24h)
  back = open_plate(address: "/")
  expect (says(back, "#year"), says(back, "#paused")) == ("Year 13", "")
  expect says(back, "#happening") == "The town takes its baskets to the middle tower."
  expect figure_one.color_at(back, vec2(384.0, 203.0)).r < 130
}

test "a touch or a key is kept at once" {
  set_time_limit(2m)
  tab = open_plate(address: "/")
  figure_one.click(tab, vec2(703.0, 347.0))
  reload(tab)
  expect says(tab, "[aria-current=true]") == "north tower"
  expect says(tab, "#whereabouts") == "A slice at A, on the north tower, 4.9 m up and facing east."
  tab.press_in(css("#mosque"), "shift+down")
  reload(tab)
  expect says(tab, "#whereabouts") == "A slice at A, on the north tower, 3.9 m up and facing east."
  tab.press_in("west wall", "enter")
  reload(tab)
  expect says(tab, "[aria-current=true]") == "west wall"
}

test "after a reload amid hurried years, the town is in one of them and no longer hurries" {
  set_time_limit(2m)
  tab = open_plate(address: "/")
  tab.click("Let ten years pass")
  wait(2s)
  reload(tab)
  year = says(tab, "#year")
  expect ["Year 16", "Year 17", "Year 18", "Year 19"].has(year)
  wait(3s)
  expect says(tab, "#year") == year
}

test "a call that waited for the hurried years is kept as soon as it's answered" {
  set_time_limit(2m)
  tab = open_plate(address: "/")
  wait(500ms)
  tab.click("Next year")
  tab.click("north wall")
  expect becomes_true(1s, () => says(tab, "[aria-current=true]") == "north wall")
  reload(tab)
  expect (says(tab, "#year"), says(tab, "[aria-current=true]")) == ("Year 14", "north wall")
}

test "a tab goes on when the storage is emptied, and its next use keeps its town" {
  set_time_limit(3m)
  tab = open_plate(address: "/")
  pass_decades(tab, 1)
  seed = kept_bookmark(tab).town.seed
  tab.store(:local, "town", none, is_heard: each(false, true))
  wait(3s)
  expect says(tab, "#year") == "Year 23" and tab.stored(:local, "town") is none
  expect says(tab, "#keeping") != is_kept

  tab.click("Pause")
  expect says(tab, "#keeping") == is_kept
  reload(tab)
  expect (says(tab, "#year"), kept_bookmark(tab).town.seed) == ("Year 23", seed)
}

test "pointing, the wheel and the browser's own keys aren't a use, and an arrow key is" {
  set_time_limit(3m)
  tab = open_plate(address: "/")
  tab.click("Pause")
  paused = kept_bookmark(tab)
  tab.store(:local, "town", none, is_heard: each(false, true))
  expect becomes_true(2s, () => says(tab, "#keeping") == is_dropped)

  tab.hover(css("#slice"))
  tab.scroll_by(css("#slice"), 0.0, 100.0)
  for key in ["ctrl+alt+right", "ctrl+right", "alt+down", "meta+down"] { tab.press(key) }
  wait(2s)
  expect tab.stored(:local, "town") is none and says(tab, "#keeping") == is_dropped

  tab.press("down")
  expect kept_bookmark(tab) == paused and paused.is_paused
  expect says(tab, "#keeping") == is_kept
}

test "a numbered town neither reads nor changes the kept one" {
  set_time_limit(3m)
  tab = open_plate(address: "/")
  tab.click("Pause")
  pass_decades(tab, 2)
  (before, text) = (showing(tab), kept_text(tab))

  tab.visit("/?town=21")
  expect says(tab, "#year") == "Year 13"
  expect (says(tab, "#account"), says(tab, "#keeping")) == (town_21_as_it_opens, is_numbered)
  pass_decades(tab, 1)
  begin_again(tab)
  wait(2s)
  expect kept_text(tab) == text

  tab.visit("/")
  wait(500ms)
  expect says(tab, "#year") == "Year 33" and showing(tab) == before
}

test "any address that asks for a town opens one in year 13, and leaves the kept one alone" {
  set_time_limit(3m)
  tab = open_plate(address: "/")
  tab.click("Next year")
  wait(1s)
  text = kept_text(tab)
  tab.close()

  for asked in ["100021", "-99979", "mud", ""] {
    other = open_plate(address: "/?town={asked}")
    expect (says(other, "#year"), says(other, "#keeping")) == ("Year 13", is_numbered)
    if asked.to_int() is not none { expect says(other, "#account") == town_21_as_it_opens }
    other.click("Pause")
    wait(2s)
    expect kept_text(other) == text
    other.close()
  }
}

test "beginning again replaces the kept town, but only once it's confirmed" {
  set_time_limit(3m)
  tab = open_plate(address: "/")
  tab.click("south tower")
  wait(15s)
  tab.click("south tower")
  tab.click("Begin again from bare brick")
  tab.click("Cancel")
  reload(tab)
  expect says(tab, "#promise") != "" and years_credited(tab) == ["The coat of year 13"]

  begin_again(tab)
  reload(tab)
  expect (says(tab, "#year"), says(tab, "#promise")) == ("Year 1", "")
  expect says(tab, "#account") == "The brick is waiting for its first coat."
  pass_decades(tab, 1)
  expect says(tab, "#year") == "Year 11" and years_credited(tab).is_empty()
}

// Opens a paused town that has a handprint in year 13, as if it had been kept in a later year.
fn open_in_year(year: Int) -> BrowserTab {
  tab = open_plate(address: "/")
  tab.click("north wall")
  tab.click("Pause")
  tab.store(:local, "town", kept_text(tab).replace(`"year":13`, "\"year\":{year}"))
  tab.reload()
  tab
}

test "a town in year 2,000 comes back, even if the page is reloaded while it's on its way" {
  set_time_limit(10m)
  tab = open_in_year(2000)
  wait(5ms)
  expect says(tab, "#returning") == "Your town of year 2000 is coming back, coat by coat."
  expect not tab.is_visible("Next year") and not tab.is_visible("west wall")
  tab.click(css("#returning"))
  tab.reload()
  wait(1s)
  expect (says(tab, "#year"), says(tab, "#returning"), says(tab, "#lost")) == ("Year 2000", "", "")
  expect tab.is_visible("Next year") and tab.is_visible("west wall")
  expect says(tab, "#whereabouts").contains("north wall") and tab.is_visible("Go on")

  today = says(tab, "#account")
  tab.click("Look back")
  expect (says(tab, "#year"), says(tab, "#account")) == ("Year 1999, after the rains", today)
  slide_to(tab, 13, "before")
  expect says(tab, "#visitor") != ""
}

test "a town that was kept for two hundred years can be looked back on, and is left as it was" {
  set_time_limit(5m)
  tab = open_plate(address: "/")
  tab.click("Pause")
  seed = kept_bookmark(tab).town.seed
  text = kept_text(tab).replace(`"year":13`, `"year":213`).replace("\"seed\":{seed}", `"seed":21`)
  tab.store(:local, "town", text)
  reload(tab)
  (before, kept) = (showing(tab), kept_bookmark(tab))

  tab.click("Look back")
  tab.click("First stop")
  expect says(tab, "#account") == "The brick is waiting for its first coat."
  slide_to(tab, 100, "before")
  expect account(tab) == Account { spread: 919, taken: 409, left: 510, coats: 89 }
  tab.click("Latest stop")
  expect says(tab, "#year") == "Year 212, after the rains"
  expect account(tab) == Account { spread: 1417, taken: 901, left: 516, coats: 93 }
  tab.click("west wall")
  tab.click("south tower")
  wait(3s)
  expect kept_bookmark(tab) == kept
  tab.click("Back to today")
  expect (showing(tab), kept_bookmark(tab)) == (before, kept)
}

test "one can begin again while an old town is on its way, and then it never arrives" {
  set_time_limit(3m)
  tab = open_in_year(each(2000, Int.max_value()))
  expect says(tab, "#returning") != ""
  begin_again(tab)
  wait(2s)
  expect (says(tab, "#year"), says(tab, "#returning")) == ("Year 1", "")
  reload(tab)
  expect (says(tab, "#year"), says(tab, "#paused")) == ("Year 1", "")
}
