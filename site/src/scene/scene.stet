// The whole picture. It only reads the flight, and keeps just what it needs to move smoothly.
import browser
import math { pi, tau }
import ../rules/flight { Flight }
import ../rules/harvest { Harvest }
import ../rules/weather { Weather }
import ./air
import ./backdrop
import ./billow { Billow }
import ./camera { Camera, Shot }
import ./flyer { Flyer }
import ./paint { Pen }
import ./patches
import ./scenery { Scenery }
import ./space { Spot }
import ./wake

// The camera looks this far ahead of her, so that the player sees what's coming.
const lead = 3600.0

pub type Scene {
  scenery: Scenery,
  flyer: Flyer,
  camera: Camera,
  billows: List<Billow> = [],
  seconds: F64 = 0.0,
  tick_share: F64 = 0.0,
}

pub fn Scene.new(today: Flight, width: F64, height: F64) -> Scene {
  turn = space.angle_of(F64(today.place) + lead)
  camera = Camera(chase_shot(width, height), turn, width, height)
  Scene { scenery: Scenery.of(today.island), flyer: Flyer(today), camera }
}

fn chase_shot(width: F64, height: F64) -> Shot {
  zoom = min(0.55 * height, 0.68 * width)
  Shot { pitch: 0.31, nearness: 0.27, zoom, x: width / 2.0, y: 0.5 * height }
}

pub fn Scene.follow(edit self, today: Flight, tick_share: F64, elapsed: F64) {
  @seconds += elapsed
  @tick_share = tick_share
  billow.follow(edit @billows, today.weather.clouds, elapsed)
  @flyer.follow(today, tick_share, elapsed)
}

pub fn Scene.aim(edit self, width: F64, height: F64, elapsed: F64) {
  shot = @camera.shot + (chase_shot(width, height) - @camera.shot) * space.easing(2.6, elapsed)
  swing = (space.angle_of(@flyer.place + lead) - @camera.turn + pi).floor_mod(tau) - pi
  @camera = Camera(shot, @camera.turn + swing * space.easing(5.0, elapsed), width, height)
}

pub fn Scene.draw(self, pen: Pen, today: Flight, forecast: Weather) {
  day = min(F64(today.ticks) / F64(flight.dusk), 1.0)
  gathered = Harvest(today.island, today.weather)
  pen.line_cap = :round
  pen.line_join = :round
  backdrop.draw_sky(pen, @camera, day)
  backdrop.draw_sea(pen, @camera, day, @seconds)
  @scenery.draw_floor(pen, @camera, gathered, @seconds)
  @draw_weather(pen, today, forecast, :far)
  @scenery.draw_uprights(pen, @camera, gathered, @seconds)
  @draw_weather(pen, today, forecast, :near)
  for field in today.island.fields { patches.draw_name(pen, @camera, field) }
  wake.draw(pen, @camera, today, @tick_share)
  backdrop.tint(pen, @camera, day)
  @flyer.draw(pen, @camera, today, @seconds)
}

// The mountain hides the weather on the far side of the ring, and is hidden by that on the near
// side.
type Side = far | near

fn Scene.side_of(self, spot: Spot) -> Side {
  if @camera.forwardness(spot) < 0.0 { :far } else { :near }
}

fn Scene.draw_weather(self, pen: Pen, today: Flight, forecast: Weather, side: Side) {
  for strip, mist in today.weather.mist {
    if @side_of(space.on_strip(F64(strip), 1.0)) != side { continue }
    air.draw_mist(pen, @camera, strip, mist, @seconds)
    due = forecast.landed[strip] - today.weather.landed[strip]
    air.draw_due_rain(pen, @camera, today.island, strip, due)
  }

  var billows = @billows.filter(each => @side_of(each.base()) == side)
  billows.sort_by(each => @camera.forwardness(each.base()))
  for each in billows {
    air.draw_beneath(pen, @camera, today.island, each, @seconds)
    each.draw(pen, @camera, @seconds)
    each.draw_badge(pen, @camera)
  }
}
