// What has happened between two frames that's worth a sound.
import ./bird
import ./flight { Flight }
import ./harvest { Harvest }

pub type Cue = wingbeat | scoop | thunder | ripened | spoiled | scrape | homecoming

// A count for each cue. The cue sounds when its count goes up.
pub type Tally { counts: List<Int> }

pub fn Tally.of(today: Flight) -> Tally {
  yields = Harvest(today.island, today.weather).yields
  counts = Cue.all.map(cue => match cue {
    :wingbeat => today.beats.size
    :scoop => today.beats.count(beat => beat.water > 0)
    :thunder => today.weather.clouds.count(cloud => cloud.stage() != :fair)
    :ripened => yields.sum(each => if each.field.crop == :hay { 0 } else { each.loads })
    :spoiled => yields.sum(each => if each.field.crop == :hay { each.rain } else { 0 })
    :scrape => bird.all_plumes - today.bird.plumes
    :homecoming => if today.status == :home { 1 } else { 0 }
  })

  Tally { counts }
}

pub fn Tally.count(self, cue: Cue) -> Int { @counts[Int(cue)] }

pub fn Tally.since(self, before: Tally) -> List<Cue> {
  Cue.all.filter(cue => @count(cue) > before.count(cue))
}
