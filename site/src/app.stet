import widgets/dialog
import ./calendar { Calendar }
import ./coat_card { CoatCard }
import ./colophon { Colophon }
import ./elsewhere { Elsewhere }
import ./figure_one { FigureOne }
import ./figure_two { FigureTwo }
import ./homecoming { Homecoming, Reopening }
import ./keeping
import ./timeline { Timeline }
import ./visit

// No town takes the kept one's place unless the visitor has said that it may.
claim before keeping.Keeper.take_over(_, _) { dialog.confirm returned true }

// So that its claim covers the whole page, one function does all the storing.
claim never uses Storage.set except [keeping.Keeper.write]

view Page() {
  // These hear each use of the plate after its own handler has, and so keep whatever that did.
  <div
    role="presentation"
    style.display="contents"
    on.click={visit.keep_town(is_use: true)}
    on.pointerup={if event.button == 0 { visit.keep_town(is_use: true) }}
    on.keyup={if is_for_a_figure(event) { visit.keep_town(is_use: true) }}
  >
    <Plate/>
  </div>
}

// With Alt, Ctrl or Command, an arrow is meant for the browser.
fn is_for_a_figure(event: KeyEvent) -> Bool {
  event.key.starts_with("Arrow") and not (event.alt or event.ctrl or event.meta)
}

view Plate() {
  <main class="plate light">
    <header>
      <h1>"A New Coat of Mud"</h1>
      <p>"A house of earth lasts for as long as it is cared for."</p>
    </header>
    if visit.was_town_lost {
      <p id="lost">"The earlier town couldn’t be brought back, so this is a new one."</p>
    }
    if visit.standing == :overtaken {
      <Elsewhere/>
    } else if visit.standing == :reopening {
      <Reopening/>
    } else if visit.returning is some(kept) {
      <Homecoming year={kept.town.season.year}/>
    } else {
      <div class="body">
        if visit.stop is some(stop) { <Timeline stop={stop}/> } else { <Calendar/> }
        <FigureOne/>
      </div>
      <aside class="margin">
        <FigureTwo/>
        <CoatCard/>
      </aside>
    }
    <Colophon/>
  </main>
}
