// What stands in for the figures while a kept town is opened, and its coats are worked out again.
import ./visit

pub view Homecoming(year: Int) {
  <div class="homecoming">
    <p id="returning" role="status">"Your town of year {year} is coming back, coat by coat."</p>
    <p id="reached" aria-hidden="true">"Year {visit.town.season.year}"</p>
  </div>
}

pub view Reopening() {
  <div class="homecoming"><p id="returning" role="status">"Your town is coming back."</p></div>
}
