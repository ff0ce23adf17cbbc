// Where the camera goes in each part of the game.
import math { pi }
import ./camera { Shot }
import ./chart

pub type Framing = chase | wide | map

pub fn Framing.shot(self, width: F64, height: F64) -> Shot {
  x = width / 2.0
  match self {
    // On a narrow screen the island's sides are cut off, so that she isn't too small to fly.
    :chase => Shot {
      pitch: 0.31,
      nearness: 0.27,
      zoom: min(0.55 * height, 0.68 * width),
      x,
      y: 0.5 * height,
    }
    :wide => Shot {
      pitch: 0.31,
      nearness: 0.25,
      zoom: min(0.41 * height, 0.5 * width),
      x,
      y: 0.555 * height,
    }
    :map => Shot {
      pitch: pi / 2.0,
      nearness: 0.0,
      zoom: min(width, height) / 2.0 / chart.reach,
      x,
      y: height / 2.0,
    }
  }
}
