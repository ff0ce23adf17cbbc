// The canvas, and the loop that runs the game and draws it.
import browser
import ./game
import ./hud
import ./rules/cues { Tally }
import ./scene/framing { Framing }
import ./scene/paint { Pen }
import ./scene/scene { Scene }
import ./sound

// After a longer gap between frames than this, the game loses the time and doesn't jump ahead.
const longest_frame_ms = 250.0

// More pixels than this for each CSS pixel cost time, and can't be seen.
const finest_pixel_ratio = 2.0

live framing: Framing = match game.phase {
  :day => :chase
  :title | :evening => :wide
  :harvest => :map
}

pub view Stage() {
  <canvas
    role="img"
    aria-label={if @framing == :map { "The harvest map" } else { "The island" }}
    on.mount={await run(element)}
    on.pointerdown={if event.button == 0 { game.press("pointer {event.id}") }}
    // With a handler for moves, the canvas hears the release even if that's somewhere else.
    on.pointermove={}
    on.pointerup={game.release("pointer {event.id}")}
    on.pointercancel={game.release("pointer {event.id}")}
    on.contextmenu.prevent={}
  ></canvas>
}

fn run(canvas: HTMLCanvasElement) {
  pen = canvas.get_context("2d", alpha: false) else return
  var scene = Scene(game.today, @framing, F64(canvas.client_width), F64(canvas.client_height))
  var flight_number = game.flight_number
  var last_frame = await Window.next_frame()
  loop {
    now = await Window.next_frame()
    elapsed = min(now - last_frame, longest_frame_ms) / 1000.0
    last_frame = now

    // The title's picture and the lightning are only for show, so they stop for less motion.
    wants_less_motion = Window.matches_media("(prefers-reduced-motion: reduce)")
    is_still = wants_less_motion and game.phase == :title
    if not is_still { play(elapsed) }
    if flight_number != game.flight_number {
      scene.start_over(game.today)

      // The clouds that she has gone back to are at once as they were.
      if game.is_waiting { scene.settle_clouds(game.today) }
    }

    flight_number = game.flight_number
    (width, height) = fit(canvas, pen)
    if is_still {
      scene.hold_still(game.today, game.tick_share, @framing, width, height)
    } else {
      scene.follow(game.today, game.tick_share, elapsed)
      scene.aim(game.today, @framing, width, height, elapsed)
    }

    fed = if game.is_under_way { game.today.fed_cloud() } else { none }
    scene.pin_count(fed, if fed is none { [] } else { await hud.covers() })
    scene.draw(pen, game.today, game.forecast, game.way_home, not wants_less_motion)
  }
}

// The title's flight is only decoration, so it's silent.
fn play(elapsed: F64) {
  if game.phase == :title {
    game.pass_time(elapsed)
    return
  }

  before = Tally.of(game.today)
  game.pass_time(elapsed)
  after = Tally.of(game.today)
  for cue in after.since(before) { sound.play(cue, after.count(cue)) }
}

// Gives the canvas a pixel for each of the screen's, and returns its size in CSS pixels.
fn fit(canvas: HTMLCanvasElement, pen: Pen) -> (F64, F64) {
  ratio = min(window.device_pixel_ratio, finest_pixel_ratio)
  (width, height) = (F64(canvas.client_width), F64(canvas.client_height))
  (columns, rows) = ((width * ratio).to_int_clamped(), (height * ratio).to_int_clamped())
  if canvas.width != columns or canvas.height != rows {
    canvas.width = columns
    canvas.height = rows
  }

  pen.set_transform(ratio, 0, 0, ratio, 0, 0)
  (width, height)
}
