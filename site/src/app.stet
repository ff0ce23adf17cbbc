import browser
import ./rules/harvest { Harvest }
import ./rules/levels { Level }
import ./rules/weather { Weather }
import ./scene/backdrop
import ./scene/camera { Camera, Shot }
import ./scene/scenery { Scenery }

fn show_island(canvas: HTMLCanvasElement) {
  pen = canvas.get_context("2d") else return
  island = Level.pippin.island()
  scenery = Scenery.of(island)
  gathered = Harvest(island, Weather.at_dawn(island))
  shot = Shot { pitch: 0.31, nearness: 0.27, zoom: 430.0, x: 640.0, y: 400.0 }
  pen.line_cap = :round
  loop {
    seconds = (await Window.next_frame()) / 1000.0
    camera = Camera(shot, seconds / 4.0, 1280.0, 800.0)
    backdrop.draw_sky(pen, camera, 0.3)
    backdrop.draw_sea(pen, camera, 0.3, seconds)
    scenery.draw_floor(pen, camera, gathered, seconds)
    scenery.draw_uprights(pen, camera, gathered, seconds)
  }
}

view Page() {
  <canvas
    width="1280"
    height="800"
    role="img"
    aria-label="The island"
    on.mount={await show_island(element)}
  ></canvas>
}
