// The whole picture. It only reads the flight, and keeps just what it needs to move smoothly.
import browser
import math { pi, tau }
import page { Rect }
import ../rules/cloud { Cloud }
import ../rules/flight { Flight }
import ../rules/harvest { Harvest }
import ../rules/way_home { WayHome }
import ../rules/weather { Weather }
import ./air
import ./backdrop
import ./billow { Billow }
import ./camera { Camera, Point }
import ./chart
import ./flyer { Flyer }
import ./framing { Framing }
import ./guides
import ./paint { Pen }
import ./patches
import ./scenery { Scenery }
import ./space { Spot }
import ./wake

// The camera looks this far ahead of her, so that the player sees what's coming.
const lead = 3600.0

// After this many seconds, all that eases has arrived.
const long_enough = 1000.0

// A count that's kept in sight, and drawn over everything else.
data Pin { billow: Billow, center: Point }

pub type Scene {
  scenery: Scenery,
  flyer: Flyer,
  camera: Camera,
  billows: List<Billow> = [],
  pin: Pin? = none,
  seconds: F64 = 0.0,
  // The time by the day's own clock, which runs fast in the evening.
  day_seconds: F64 = 0.0,
  tick_share: F64 = 0.0,
  // How far the picture has turned into the map, from 0 to 1.
  charted: F64 = 0.0,
}

pub fn Scene.new(today: Flight, framing: Framing, width: F64, height: F64) -> Scene {
  turn = space.angle_of(F64(today.place) + lead)
  camera = Camera(framing.shot(width, height), turn, width, height)
  Scene { scenery: Scenery.of(today.island, today.goal), flyer: Flyer(today), camera }
}

// The camera stays where it was, so that it swoops in to the new flight. Any clouds swell into
// view.
pub fn Scene.start_over(edit self, today: Flight) {
  @scenery = Scenery.of(today.island, today.goal)
  @flyer = Flyer(today)
  @billows.clear()
}

// Gives each cloud its whole size and its place at once.
pub fn Scene.settle_clouds(edit self, today: Flight) {
  billow.follow(edit @billows, today.weather.clouds, long_enough)
}

pub fn Scene.follow(edit self, today: Flight, tick_share: F64, elapsed: F64) {
  @seconds += elapsed
  @tick_share = tick_share

  // A billow has to keep up with a hurried day, or its rain would be drawn on the wrong field.
  day_seconds = (F64(today.ticks) + tick_share) / F64(flight.ticks_per_second)
  billow.follow(edit @billows, today.weather.clouds, max(elapsed, day_seconds - @day_seconds))
  @day_seconds = day_seconds
  @flyer.follow(today, tick_share, elapsed)
}

// On the map the nest is at the bottom, wherever she came down.
pub fn Scene.aim(
  edit self,
  today: Flight,
  framing: Framing,
  width: F64,
  height: F64,
  elapsed: F64,
) {
  share = space.easing(2.6, elapsed)
  @charted += ((if framing == :map { 1.0 } else { 0.0 }) - @charted) * share
  shot = @camera.shot + (framing.shot(width, height) - @camera.shot) * share
  facing = if framing == :map { F64(today.island.nest) } else { @flyer.place + lead }
  swing = (space.angle_of(facing) - @camera.turn + pi).floor_mod(tau) - pi
  @camera = Camera(shot, @camera.turn + swing * space.easing(5.0, elapsed), width, height)
}

// In place of `follow` and `aim`, this puts everything where it's heading, and stops the clock.
pub fn Scene.hold_still(
  edit self,
  today: Flight,
  tick_share: F64,
  framing: Framing,
  width: F64,
  height: F64,
) {
  seconds = @seconds
  @follow(today, tick_share, long_enough)
  @aim(today, framing, width, height, long_enough)
  @seconds = seconds
}

// Keeps this cloud's count in sight, in the frame that has just been aimed.
pub fn Scene.pin_count(edit self, fed: Cloud?, covers: [Rect]) {
  @pin = @billows.first_where(each => each.cloud.id == fed?.id).map(billow => {
    Pin { billow, center: billow.badge_center_in_sight(@camera, covers) }
  })
}

pub fn Scene.draw(
  self,
  pen: Pen,
  today: Flight,
  forecast: Weather,
  way_home: WayHome?,
  has_lightning: Bool,
) {
  day = min(F64(today.ticks) / F64(flight.dusk), 1.0)
  gathered = Harvest(today.island, today.weather)
  in_flight = max(1.0 - 1.5 * @charted, 0.0)
  pen.line_cap = :round
  pen.line_join = :round

  backdrop.draw_sky(pen, @camera, day)
  backdrop.draw_sea(pen, @camera, day, @seconds)
  paint.faded(pen, 1.1 * @charted, () => chart.draw_paper(pen, @camera))
  @scenery.draw_floor(pen, @camera, gathered, @seconds)
  paint.faded(pen, in_flight, () => @draw_weather(pen, today, forecast, :far, has_lightning))
  @scenery.draw_uprights(pen, @camera, gathered, @seconds, in_flight)
  paint.faded(pen, in_flight, () => {
    @draw_weather(pen, today, forecast, :near, has_lightning)
    for field in today.island.fields { patches.draw_name(pen, @camera, field) }
    wake.draw(pen, @camera, today, @tick_share)
    backdrop.tint(pen, @camera, day)
    if today.goal == :eyrie { guides.draw_thin_air(pen, @camera) }
    if today.ticks < flight.dusk and way_home is some(way) {
      for coming in way.updrafts { guides.draw_outline(pen, @camera, coming) }
    }

    @flyer.draw(pen, @camera, today, @seconds)
    if @pin is some(pin) { pin.billow.draw_badge(pen, @camera, pin.center) }
  })

  paint.faded(pen, 3.0 * @charted - 1.9, () => chart.draw_record(pen, @camera, today))
}

// The mountain hides the weather on the far side of the ring, and is hidden by that on the near
// side.
type Side = far | near

fn Scene.side_of(self, spot: Spot) -> Side {
  if @camera.forwardness(spot) < 0.0 { :far } else { :near }
}

fn Scene.draw_weather(
  self,
  pen: Pen,
  today: Flight,
  forecast: Weather,
  side: Side,
  has_lightning: Bool,
) {
  for strip, mist in today.weather.mist {
    if @side_of(space.on_strip(F64(strip), 1.0)) != side { continue }
    air.draw_mist(pen, @camera, strip, mist, @seconds)
    due = forecast.landed[strip] - today.weather.landed[strip]
    air.draw_due_rain(pen, @camera, today.island, strip, due)
  }

  if today.goal == :eyrie and @side_of(guides.approach_middle(today.island)) == side {
    guides.draw_approach(pen, @camera, today.island)
  }

  var billows = @billows.filter(each => @side_of(each.base()) == side)
  billows.sort_by(each => @camera.forwardness(each.base()))
  for each in billows {
    air.draw_beneath(pen, @camera, today, each, @seconds, has_lightning)
    each.draw(pen, @camera, @seconds)
    is_pinned = each.cloud.id == @pin?.billow.cloud.id
    if not is_pinned { each.draw_badge(pen, @camera, each.badge_center(@camera)) }
  }
}
