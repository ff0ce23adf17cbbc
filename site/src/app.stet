import browser
import ./rules/levels { Level }
import ./scene/backdrop
import ./scene/camera { Camera, Shot }
import ./scene/terrain { Terrain }

fn show_island(canvas: HTMLCanvasElement) {
  pen = canvas.get_context("2d") else return
  land = Terrain.of(Level.pippin.island())
  shot = Shot { pitch: 0.36, nearness: 0.27, zoom: 430.0, x: 640.0, y: 400.0 }
  loop {
    seconds = (await Window.next_frame()) / 1000.0
    camera = Camera(shot, seconds / 4.0, 1280.0, 800.0)
    backdrop.draw_sky(pen, camera, 0.3)
    backdrop.draw_sea(pen, camera, 0.3, seconds)
    backdrop.draw_shallows(pen, camera, land.shore, seconds)
    for facet in land.lowland { facet.draw(pen, camera) }
    for facet in land.highland.sorted_by(it => camera.forwardness(it.middle)) {
      facet.draw(pen, camera)
    }
  }
}

view Page() {
  <canvas
    width="1280"
    height="800"
    role="img"
    aria-label="The island"
    on.mount={await show_island(element)}
  ></canvas>
}
