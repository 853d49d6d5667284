// Which town the page opens, and when it's saved. It's saved every second, at each use of the page,
// as hurried years end, when another tab stores something, and on beginning again. Whether a save
// may write over what's stored is for keeper.stet to say.
import browser
import router
import ./keeper { Bookmark, Bounds, Keeper }
import ./visit

const time_between_saves = 1s

var keeper = Keeper(
  Bounds { town_count: visit.town_count, spot_count: visit.mosque.places.size },
  router.query("town") is not none,
)

var timer_ran_at = Clock.monotonic()

pub live standing = @keeper.standing
pub live was_town_lost = @keeper.found == :unreadable
live returning: Bookmark? = if @keeper.found is :bookmark(kept) { kept } else { none }

// Why there's no town to show: another tab has it, the page is about to reload, or the coats of a
// town that was kept in that `year` are still being worked out.
pub type Absence = elsewhere | reopening | returning(year: Int)

pub live absence: Absence? = match @standing {
  :overtaken => :elsewhere
  :reopening => :reopening
  else => @returning.map(kept => Absence.returning(kept.town.season.year))
}

// This has to come before the tasks that save.
task open_town {
  kept = @returning
    else return visit.arrive_in_town(router.query("town")?.to_int() else visit.random_seed())

  visit.begin_town(kept.town.seed, sliced_spot: kept.sliced_spot, is_paused: kept.is_paused)

  // Beginning again gives up a town that's still on its way.
  while @returning is not none {
    if visit.grow_into(kept.town) { @keeper.forget_found() } else { await sleep(1ms) }
  }
}

pub fn begin_another_town() {
  @keeper.forget_found()
  visit.begin_town(visit.random_seed())
  @keeper.take_over(bookmark())
}

// A town that's still on its way is saved as it was found.
fn bookmark() -> Bookmark {
  @returning else Bookmark {
    town: visit.town.keepsake(),
    sliced_spot: visit.sliced_spot,
    is_paused: visit.is_paused,
  }
}

// If the storage has been emptied or damaged, only a use of the page puts the town back.
fn save(is_use: Bool = false) { @keeper.update(bookmark(), may_restore: is_use) }

// A tab that has hung gets its waiting clicks before it hears what the other tabs have stored. So
// they save nothing until its timer has run, which is overdue by then.
fn save_unless_hung(is_use: Bool = false) {
  has_hung = Clock.monotonic() - @timer_ran_at > 2 * time_between_saves
  if not has_hung { save(is_use: is_use) }
}

task save_every_second {
  loop {
    @timer_ran_at = Clock.monotonic()
    save()
    await sleep(time_between_saves)
  }
}

// A hidden tab's timers may be a minute apart, so it listens for the other tabs too. Such a tab
// seems to have hung, but this is the very news that a hung one waits for, so it isn't held back.
task heed_other_tabs {
  loop {
    await Window.wait_for(["storage"])
    save()
  }
}

// A call that waited for hurried years is answered as they end, long after the use that made it.
task save_as_hurry_ends {
  run while visit.is_hurrying

  on_exit(() => save_unless_hung())
  await sleep(forever)
}

task heed_back_and_forward {
  window.on_pageshow(event => {
    if event.persisted { @keeper.come_back() }
    if @standing == :reopening { Nav.reload() }
  })
}

// This hears each use of what's inside it after that has, and so saves whatever the use did.
pub view SavedAtEachUse(children: view()) {
  <div
    role="presentation"
    style.display="contents"
    on.click={save_unless_hung(is_use: true)}
    on.pointerup={if event.button == 0 { save_unless_hung(is_use: true) }}
    on.keyup={if is_for_a_figure(event) { save_unless_hung(is_use: true) }}
  >
    children()
  </div>
}

// With Alt, Ctrl or Command, an arrow is meant for the browser.
fn is_for_a_figure(event: KeyEvent) -> Bool {
  event.key.starts_with("Arrow") and not (event.alt or event.ctrl or event.meta)
}
