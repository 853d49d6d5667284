// The stops that can be looked back at, which take the calendar's place.
import icons { Icon }
import ./captions
import ./reading
import ./rules/stops { Stop }
import ./visit

// The slider takes the focus, since the control that was pressed may go or be disabled.
pub fn jump_to(stop: Stop) {
  reading.open_stop(stop)
  Window.focus("stops")
}

fn step(steps: Int) {
  number = (visit.stop else return).number + steps
  last = visit.latest_stop.number
  if not (0 <= number <= last) { return }
  if number == 0 or number == last {
    jump_to(Stop { number })
  } else {
    reading.open_stop(Stop { number })
  }
}

fn press_key(event: KeyEvent) {
  if event.alt or event.ctrl or event.meta { return }
  match event.key {
    "ArrowLeft" => step(-1)
    "ArrowRight" => step(1)
    "Home" => jump_to(stops.bare_brick)
    "End" => jump_to(visit.latest_stop)
    else => return
  }

  event.prevent_default()
}

fn leave() {
  visit.return_to_today()
  Window.focus("look-back")
}

pub view Timeline(stop: Stop) {
  (is_first, is_last) = (stop == stops.bare_brick, stop == visit.latest_stop)

  <div class="timeline" role="group" aria-label="Timeline" on.keydown={press_key(event)}>
    <h2 id="year" aria-live="polite">{captions.heading(stop)}</h2>
    <div class="stops">
      <button aria-label="First stop" disabled={is_first} on.click={jump_to(stops.bare_brick)}>
        <Icon name={icons.chevron_first}/>
      </button>
      <button aria-label="Earlier stop" disabled={is_first} on.click={step(-1)}>
        <Icon name={icons.chevron_left}/>
      </button>
      <input
        id="stops"
        type="range"
        aria-label="Stop"
        aria-valuetext={captions.heading(stop)}
        min="0"
        max={visit.latest_stop.number}
        value={stop.number}
        on.input={reading.open_stop(Stop { number: value })}
      />
      <button aria-label="Later stop" disabled={is_last} on.click={step(1)}>
        <Icon name={icons.chevron_right}/>
      </button>
      <button aria-label="Latest stop" disabled={is_last} on.click={jump_to(visit.latest_stop)}>
        <Icon name={icons.chevron_last}/>
      </button>
    </div>
    <button class="primary" on.click={leave()}>"Back to today"</button>
  </div>
}
