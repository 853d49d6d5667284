// Figure 2: the slice through the spot that was last touched.
import browser
import vectors { vec2 }
import ./captions
import ./drawing/press { Press }
import ./drawing/rings { Wedge }
import ./drawing/slice
import ./frames
import ./reading
import ./rules/plaster { Plaster }
import ./shown
import ./visit

var wedge = Wedge.fitting(Plaster())

// The browser cuts a click's position to whole pixels, which can move it to the next ring. So a
// click chooses the coat that the pointer was lifted from.
var year_lifted_from: Int? = none

fn animate(canvas: HTMLCanvasElement) {
  @wedge = Wedge.fitting(shown.spot.plaster)
  await frames.animate(canvas, rings.sheet, ease_scale, () => (@wedge, reading.told?.year), draw)
}

fn draw(sheet: Press) {
  slice.draw(sheet, shown.spot, shown.day, visit.town.seed, @wedge, shown.dashed_depth)
  if reading.told is some(told) {
    slice.mark_year(sheet, shown.spot, told.year, visit.town.seed, @wedge)
  }

  for coat in reading.coats_with_handprints { slice.draw_handprint(sheet, coat, @wedge) }
}

fn ease_scale(seconds: F64) {
  goal = Wedge.fitting(shown.spot.plaster).span
  eased = @wedge.span + (goal - @wedge.span) * min(8.0 * seconds, 1.0)
  @wedge = Wedge { span: if eased.is_near(goal, 0.1) { goal } else { eased } }
}

fn year_under(event: PointerEvent) -> Int? {
  @wedge.year_at(vec2(event.x, event.y) * (rings.sheet.x / event.width), shown.spot.plaster)
}

pub view FigureTwo() {
  <figure>
    <p class="hint">"Point at a layer to learn who spread it. Click to keep it."</p>
    <canvas
      id="slice"
      role="slider"
      aria-label="The year of a coat in the slice"
      aria-orientation="vertical"
      aria-valuemin="0"
      aria-valuemax={shown.spot.plaster.years}
      aria-valuenow={reading.told?.year else 0}
      tabindex="0"
      on.mount={await animate(element)}
      on.pointermove={reading.hover(year_under(event))}
      on.pointerleave={reading.hover(none)}
      on.pointerup={@year_lifted_from = year_under(event)}
      on.click={reading.choose(@year_lifted_from.take())}
      on.keydown.up.prevent={reading.choose(reading.newer)}
      on.keydown.down.prevent={reading.choose(reading.older)}
    ></canvas>
    <figcaption>
      <b>"Fig. 2. "</b>
      <span id="whereabouts">{captions.whereabouts(shown.spot.place)}</span>
      " "
      <span id="account">{captions.account(shown.spot.plaster)}</span>
      if not shown.spot.plaster.seams().is_empty() {
        " Blue seams mark lost years. Point at their pins."
      }
      if shown.dashed_depth is not none {
        <span id="dashes">" The dashed line shows how far the outer coat reached when new."</span>
      }
    </figcaption>
  </figure>
}
