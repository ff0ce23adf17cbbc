// The five islands, in the order that they're meant to be played.
import ./island { Island, crag, hay, lake, marsh, meadow, orchard, village }

pub table Level | title: Str {
  pippin        | "Pippin Isle"
  haymaker      | "Haymaker's Rest"
  contrary      | "Contrary Isle"
  long_carry    | "The Long Carry"
  dry_teeth     | "Dry Teeth"
}

pub table advice(level: Level) -> Str {
  :pippin     => "Glide down into the mist on a lake, then beat hard. The wind does the rest."
  :haymaker   => "One lake lies just upwind of the hay. Climb early, and glide across it."
  :contrary   => "The wind is against her, so rain falls behind the place where she raised it."
  :long_carry => "A gale carries storms a long way. Throw them over the hay and the crags."
  :dry_teeth  => "There are only thin marshes between tall crags. Make every low beat count."
}

pub fn Level.next(self) -> Level? { Level.all.get(Int(self) + 1) }

pub fn Level.island(self) -> Island {
  match self {
    :pippin => Island(12, [
      crag(6, 3400), meadow(6), lake(8), orchard(8, "Pippin Vale", 24), village(4),
      crag(6, 2800), meadow(6), lake(8), orchard(8, "Plum Hollow", 20), hay(6, "Home Mead"),
      meadow(6),
    ])
    :haymaker => Island(12, [
      crag(6, 3800), meadow(5), lake(7), orchard(7, "Russet Row", 24), hay(4, "Narrow Ley"),
      village(3), lake(9), hay(6, "Great Mead"), crag(6, 4200), meadow(4),
      lake(6), orchard(6, "Quince End", 20), meadow(3),
    ])
    :contrary => Island(-14, [
      crag(6, 4200), hay(5, "Crag Foot"), orchard(7, "Damson Dell", 28), lake(8), meadow(3),
      crag(8, 5400), village(3), hay(5, "Fen Ley"), marsh(5), orchard(7, "Pear Tree", 24),
      lake(8), meadow(7),
    ])
    :long_carry => Island(30, [
      crag(6, 4400), meadow(4), lake(8), hay(5, "Under Mead"), crag(4, 3600),
      orchard(11, "Far Cherry", 28), village(3), meadow(3), lake(7), crag(6, 5600),
      orchard(11, "Medlar Gap", 22), hay(4, "Last Ley"),
    ])
    :dry_teeth => Island(9, [
      crag(6, 4400), meadow(6), marsh(7), orchard(6, "First Fig", 20), crag(6, 5400),
      hay(4, "High Ley"), meadow(4), marsh(7), orchard(6, "Olive Cleft", 20), hay(4, "Tooth Mead"),
      crag(6, 5800), village(3), marsh(4), hay(3, "Nest Ley"),
    ])
  }
}
