import browser
import ./drawing/camera { Camera }
import ./drawing/press
import ./drawing/scene
import ./mosque/mosque { Mosque }
import ./rules/season
import ./rules/town { Town }

fn print_figure(canvas: HTMLCanvasElement, years: Int, bearing: F64) {
  var sheet = press.for_canvas(canvas) else return
  building = Mosque()
  var history = Town(1, building.places)
  history.advance(years * season.year_length)
  sheet.begin_sheet(camera.sheet)
  scene.draw(sheet, building, history, Camera(bearing))
}

view Page() {
  <main>
    <h1>"A New Coat of Mud"</h1>
    <canvas role="img" aria-label="The mosque" on.mount={print_figure(element, 12, 1.05)}></canvas>
  </main>
}
