// The things that stand on the island. An orchard has one tree for each unit of rain that it wants,
// and a hayfield has one stack for each load, so the land itself shows the score.
import ../rules/eyrie { Goal }
import ../rules/harvest { Harvest }
import ../rules/island { Field, Island }
import ./patches { Patch }
import ./space { Spot, scatter }
import ./spire
import ./terrain { Facet }

pub type Kind =
  | pine
  | reeds
  | sheep
  | cottage
  | windmill
  | nest
  | eyrie(top: Spot)
  | crop(field: Int, rank: Int)

// `variety` is from 0 to 1, and keeps things of one kind from all looking alike.
pub data Prop { kind: Kind, spot: Spot, variety: F64 }

// Whether this is a tree that has been watered, or a stack that's still dry.
pub fn Prop.is_thriving(self, gathered: Harvest) -> Bool {
  @kind is :crop(field, rank) and rank < gathered.yields[field].loads
}

pub fn all_of(island: Island, goal: Goal, slopes: [Facet]) -> List<Prop> {
  var props = forest(slopes)
  for index, field in island.fields { props.append(crops(field, index)) }
  for patch in patches.all_of(island) { props.append(dwellers(patch)) }
  perch = space.on_ring(F64(island.nest), height: F64(island.elevation_at(island.nest)))
  props.push(Prop { kind: :nest, spot: perch, variety: 0.0 })
  if goal == :eyrie {
    props.push(Prop { kind: :eyrie(spire.top(island)), spot: spire.foot(island), variety: 0.0 })
  }

  props
}

fn forest(slopes: [Facet]) -> List<Prop> {
  var pines = List<Prop>()
  for index, facet in slopes {
    is_wooded = facet.middle.radius() < 0.72 and facet.middle.z < 0.19 and scatter(index) < 0.55
    if is_wooded {
      pines.push(Prop { kind: :pine, spot: facet.middle, variety: scatter(index, b: 1) })
    }
  }

  pines
}

fn crops(field: Field, index: Int) -> List<Prop> {
  rows: List<F64> = if field.crop == :hay { [0.89, 1.11] } else { [0.84, 0.94, 1.06, 1.16] }
  count = harvest.most_loads(field.crop)
  column_width = F64(field.to - field.from) / F64(count.ceil_div(rows.size))
  List.filled_by(count, rank => {
    strips = F64(field.from) + (F64(rank / rows.size) + 0.5) * column_width
    spot = space.on_strip(strips, rows[rank % rows.size])
    Prop { kind: :crop(index, rank), spot, variety: scatter(rank, b: index) }
  })
}

fn dwellers(patch: Patch) -> List<Prop> {
  width = patch.to - patch.from
  match patch.ground {
    :meadow => strewn(patch, :sheep, width)
    :marsh => strewn(patch, :reeds, 4 * width)
    :village => strewn(patch, :cottage, 2 * width)
      + [Prop { kind: :windmill, spot: patch.spot(0.5, 0.8), variety: 0.0 }]
    else => []
  }
}

// Steps of the golden ratio spread things evenly across a patch, without lining them up.
fn strewn(patch: Patch, kind: Kind, count: Int) -> List<Prop> {
  List.filled_by(count, index => {
    across = (0.618 * F64(index + patch.from)).floor_mod(1.0)
    spot = patch.spot((F64(index) + 0.5) / F64(count), 0.85 + 0.33 * across)
    Prop { kind, spot, variety: scatter(index, b: patch.from) }
  })
}
