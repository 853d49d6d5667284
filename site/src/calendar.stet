// The year and its seasons, with the controls that move time along.
import ./rules/season
import ./timeline
import ./visit

fn percent_of_year(tick: Int) -> F64 { (100.0 * F64(tick) / F64(season.year_length)).round_to(1) }

pub view Calendar() {
  <div class="calendar">
    <h2 id="year">"Year {visit.town.season.year}"</h2>
    <div class="seasons" aria-hidden="true">
      <span style.width="{percent_of_year(season.rains_start)}%">"the dry season"</span>
      <span class="rains">"rains"</span>
      <i class="today" style.left="{percent_of_year(visit.town.season.tick)}%"></i>
    </div>
    <div class="controls">
      <button class="pause" on.click={visit.toggle_pause()}>
        if visit.is_still { "Go on" } else { "Pause" }
      </button>
      <button on.click={visit.let_years_pass(1)}>"Next year"</button>
      <button class="primary" on.click={visit.let_years_pass(10)}>"Let ten years pass"</button>
      <button id="look-back" on.click={timeline.jump_to(visit.latest_stop)}>"Look back"</button>
    </div>
  </div>
}
