// The best that the player has done on each island.
import json { Json }
import ./flight { Flight }
import ./harvest { Harvest }
import ./levels { Level }

pub data Score { stars: Int, loads: Int } where 0 <= stars <= 3 and loads >= 0
pub Score is Json

pub fn Score.of(today: Flight) -> Score {
  // The rain that falls after she lands counts, so there's no score until the last of it.
  proved require today.is_over()
  claim result.stars == harvest.stars(today).size
  claim result.loads == today.island.fields.sum(field => {
    harvest.loads(field.crop, today.weather.landed[field.from..field.to].sum())
  })

  Score { stars: harvest.stars(today).size, loads: Harvest(today.island, today.weather).loads() }
}

// The keys are the levels' names, so that saved scores outlast a change to the list of islands.
pub data Scores { best: Map<Text, Score> = Map() }
pub Scores is Json

pub fn Scores.on(self, level: Level) -> Score? { @best.get(level.name) }

// The most stars and the most loads are kept apart, and may come from different flights.
pub fn Scores.add(edit self, level: Level, score: Score) {
  claim @best.get(level.name) is some(kept)
    and kept.stars >= score.stars
    and kept.loads >= score.loads

  // No score that was saved is ever lowered.
  claim every name, before in old @best {
    @best.get(name) is some(kept) and kept.stars >= before.stars and kept.loads >= before.loads
  }

  // Nothing is saved that wasn't earned on this island, by this flight or an earlier one.
  spec earlier = (old @best).get(level.name)
  claim @on(level) is some(kept)
    and (kept.stars == score.stars or kept.stars == earlier?.stars)
    and (kept.loads == score.loads or kept.loads == earlier?.loads)
  claim every name, kept in @best { name == level.name or (old @best).get(name) == kept }
  claim every other: Level { other == level or @on(other) == (old self).on(other) }

  so_far = @on(level) else score
  @best[level.name] = Score {
    stars: max(so_far.stars, score.stars),
    loads: max(so_far.loads, score.loads),
  }
}

test "a worse flight leaves the best as it was, and each island has its own" {
  var scores = Scores {}
  scores.add(:pippin, Score { stars: 2, loads: 45 })
  scores.add(:pippin, Score { stars: 1, loads: 50 })
  expect scores.on(:pippin) == Score { stars: 2, loads: 50 } and scores.on(:haymaker) is none
}
