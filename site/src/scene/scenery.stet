// All that stays put on an island. It's built once, and drawn from a new angle in every frame.
import ../rules/eyrie { Goal }
import ../rules/harvest { Harvest }
import ../rules/island { Island }
import ./backdrop
import ./camera { Camera }
import ./figures
import ./paint { Pen }
import ./patches { Patch }
import ./props { Prop }
import ./terrain { Terrain }

pub type Scenery { terrain: Terrain, patches: List<Patch>, props: List<Prop> }

pub fn Scenery.of(island: Island, goal: Goal) -> Scenery {
  land = Terrain.of(island)
  Scenery {
    patches: patches.all_of(island),
    props: props.all_of(island, goal, land.highland),
    terrain: land,
  }
}

pub fn Scenery.draw_floor(self, pen: Pen, camera: Camera, gathered: Harvest, seconds: F64) {
  backdrop.draw_shallows(pen, camera, @terrain.shore, seconds)
  @terrain.draw_lowland(pen, camera)
  for patch in @patches { patches.draw_wetland(pen, camera, patch, seconds) }
  for yield in gathered.yields { patches.draw_field(pen, camera, yield) }
}

type Upright = facet(Int) | prop(Int)

// Draws the slopes and props from the back to the front.
pub fn Scenery.draw_uprights(
  self,
  pen: Pen,
  camera: Camera,
  gathered: Harvest,
  seconds: F64,
  crop_opacity: F64,
) {
  var queue = List<(F64, Upright)>()
  for at, facet in @terrain.highland { queue.push((camera.forwardness(facet.middle), :facet(at))) }

  // A prop is brought forward a little, so that the slope it stands on doesn't cover its foot.
  for at, prop in @props {
    queue.push((camera.forwardness(prop.spot) + 0.08, :prop(at)))
  }

  queue.sort_by(entry => entry.0)
  for (_, upright) in queue {
    match upright {
      :facet(at) => @terrain.highland[at].draw(pen, camera)
      :prop(at) if @props[at].kind is :crop(_, _) => paint.faded(pen, crop_opacity, () => {
        figures.draw(pen, camera, @props[at], gathered, seconds)
      })
      :prop(at) => figures.draw(pen, camera, @props[at], gathered, seconds)
    }
  }
}
