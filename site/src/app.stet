import widgets/dialog
import ./absence { AbsenceNotice }
import ./calendar { Calendar }
import ./coat_card { CoatCard }
import ./colophon { Colophon }
import ./figure_one { FigureOne }
import ./figure_two { FigureTwo }
import ./keeper
import ./keeping { SavedAtEachUse }
import ./timeline { Timeline }
import ./visit

// No town takes the kept one's place unless the visitor has said that it may.
claim before keeper.Keeper.take_over(_, _) { dialog.confirm returned true }

// So that its claim covers the whole page, one function does all the storing.
claim never uses Storage.set except [keeper.Keeper.write]

view Page() {
  <SavedAtEachUse><Plate/></SavedAtEachUse>
}

view Plate() {
  <main class="plate light">
    <header>
      <h1>"A New Coat of Mud"</h1>
      <p>"A house of earth lasts for as long as it is cared for."</p>
    </header>
    if keeping.was_town_lost {
      <p id="lost">"The earlier town couldn’t be brought back, so this is a new one."</p>
    }
    if keeping.absence is some(absence) {
      <AbsenceNotice absence={absence}/>
    } else {
      <div class="body">
        if visit.stop is some(stop) { <Timeline stop={stop}/> } else { <Calendar/> }
        <FigureOne/>
      </div>
      <aside class="margin">
        <FigureTwo/>
        <CoatCard/>
      </aside>
    }
    <Colophon/>
  </main>
}
