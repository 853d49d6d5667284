import ./calendar { Calendar }
import ./coat_card { CoatCard }
import ./colophon { Colophon }
import ./figure_one { FigureOne }
import ./figure_two { FigureTwo }

view Page() {
  <main class="plate light">
    <header>
      <h1>"A New Coat of Mud"</h1>
      <p>"A house of earth lasts for as long as it is cared for."</p>
    </header>
    <div>
      <Calendar/>
      <FigureOne/>
    </div>
    <aside class="margin">
      <FigureTwo/>
      <CoatCard/>
    </aside>
    <Colophon/>
  </main>
}
