// An island is the ground that lies under the ring, and the fields that are on it.
import ./ring { Place, Strip }

pub const tallest_crag = 7000

pub type Elevation = Int where 0 <= it <= tallest_crag
pub type Thirst = Int where 1 <= it <= 99

// How far a weightless cloud would drift in a tick. It's negative if it blows against the bird.
pub type Wind = Int where -40 <= it <= 40

// `mist` is how many units of water hang over one strip of this ground at dawn.
pub table Ground | mist: Int {
  meadow         | 0
  crag           | 0
  village        | 0
  orchard        | 0
  hay            | 0
  marsh          | 6
  lake           | 14
}

pub fn Ground.is_dry(self) -> Bool {
  claim result == (@mist == 0)

  self is not :marsh | :lake
}

pub type Crop = fruit(thirst: Thirst) | hay

// A field covers the strips from `from` up to, but not including, `to`.
pub data Field { key name: Text, crop: Crop, from: Int, to: Int }
  where 0 <= from < to <= ring.strip_count

// An island is laid out as stretches, in the order that the bird flies over them.
pub data Stretch { ground: Ground, width: Int, rise: Elevation = 0, field: (Text, Crop)? = none }
  where 1 <= width <= ring.strip_count

pub type Island {
  pub readonly wind: Wind,
  pub readonly nest: Place,
  pub readonly grounds: List<Ground>,
  // The height of the ground where each strip begins.
  elevations: List<Elevation>,
  pub readonly fields: List<Field>,
}
  claim @grounds.size == ring.strip_count and @elevations.size == ring.strip_count
  // No two fields overlap, so a drop of rain can't count for both.
  claim every later in 0..@fields.size {
    every earlier in 0..later { @fields[earlier].to <= @fields[later].from }
  }

spec fn has_field_of(stretch: Stretch, earlier: [Stretch], fields: [Field]) -> Bool {
  (name, crop) = stretch.field else return true
  from = earlier.sum(each => each.width)
  any field in fields {
    field.name == name
      and field.crop == crop
      and field.from == from
      and field.to == from + stretch.width
  }
}

// The nest is on top of the first stretch.
pub fn Island.new(wind: Wind, stretches: [Stretch]) -> Island {
  claim result.wind == wind

  // There's a field for each stretch that has one, and it covers just that stretch's strips.
  claim result.fields.size == stretches.count(stretch => stretch.field is not none)
  claim every at in 0..stretches.size {
    has_field_of(stretches[at], stretches[..at], result.fields)
  }

  var grounds = List<Ground>(), elevations = List<Elevation>(), fields = List<Field>()
  for at, stretch in stretches {
    invariant grounds.size == stretches[..at].sum(each => each.width)

    from = grounds.size
    grounds.grow_by(stretch.width, stretch.ground)
    elevations.append(List.filled_by(stretch.width, step => stretch.elevation(step)))
    if stretch.field is some((name, crop)) {
      fields.push(Field { name, crop, from, to: grounds.size })
    }
  }

  if grounds.size != ring.strip_count { panic("the stretches don't go exactly once around") }
  nest = ring.wrap(stretches[0].width * ring.strip_length / 2)
  Island { wind, nest, grounds, elevations, fields }
}

// A stretch climbs evenly to its middle, and falls again to the level of the valleys.
fn Stretch.elevation(self, step: Int) -> Elevation { @rise * 2 * min(step, @width - step) / @width }

pub fn Island.ground_at(self, place: Place) -> Ground { @grounds[ring.strip_at(place)] }

pub fn Island.elevation_at(self, place: Place) -> Elevation {
  strip = ring.strip_at(place)
  (behind, ahead) = (@elevations[strip], @elevations[(strip + 1) % ring.strip_count])
  behind + (ahead - behind) * (place % ring.strip_length) / ring.strip_length
}

pub fn Island.field_at(self, strip: Strip) -> Field? {
  @fields.first_where(field => field.from <= strip < field.to)
}

pub fn crag(width: Int, rise: Elevation) -> Stretch { Stretch { ground: :crag, width, rise } }
pub fn meadow(width: Int) -> Stretch { Stretch { ground: :meadow, width } }
pub fn village(width: Int) -> Stretch { Stretch { ground: :village, width } }
pub fn marsh(width: Int) -> Stretch { Stretch { ground: :marsh, width } }
pub fn lake(width: Int) -> Stretch { Stretch { ground: :lake, width } }

pub fn orchard(width: Int, name: Str, thirst: Thirst) -> Stretch {
  Stretch { ground: :orchard, width, field: (name, :fruit(thirst)) }
}

pub fn hay(width: Int, name: Str) -> Stretch {
  Stretch { ground: :hay, width, field: (name, :hay) }
}
