// What stands in for the figures while this tab has no town to show.
import ./keeping { Absence }
import ./visit

pub view AbsenceNotice(absence: Absence) {
  <div id="absence">
    match absence {
      :elsewhere => {
        <p id="elsewhere" role="alert" on.mount={Window.scroll_into_view("absence")}>
          "This town has gone on in another tab."
        </p>
        <button class="primary" on.click={Nav.reload()}>"Bring it here"</button>
      }
      :reopening => <p id="returning" role="status">"Your town is coming back."</p>
      :returning(year) => {
        <p id="returning" role="status">"Your town of year {year} is coming back, coat by coat."</p>
        <p id="reached" aria-hidden="true">"Year {visit.town.season.year}"</p>
      }
    }
  </div>
}
