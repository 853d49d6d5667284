// The note at the foot of the page, and the way to start another town.
import widgets/dialog
import ./keeping
import ./reading

action begin_again() {
  skip if running

  detail = "This town’s coats and people will be left behind."
  if await dialog.confirm("Begin with another town?", detail: detail, accept: "Begin") {
    reading.forget()
    keeping.begin_another_town()
    Window.scroll_into_view("year")
  }
}

pub view Colophon() {
  <footer>
    <p>
      "The town and its people are imagined. The custom is real: each year the people of Djenné, "
      "in Mali, replaster their Great Mosque together before the rains."
      <span id="keeping">{keeping.standing.sentence}</span>
    </p>
    <button on.click={begin_again()}>"Begin again from bare brick"</button>
    <dialog.ConfirmDialog/>
  </footer>
}
