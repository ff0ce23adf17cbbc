// Where her effort went, and where the water that she lifted ended up.
import ./flight { Flight }
import ./harvest { Harvest }
import ./island { Field }

pub data Ledger {
  // Each beat is counted once. A wet one lifted water, a dry one only her, and a wasted one
  // nothing.
  wet_beats: Int,
  dry_beats: Int,
  wasted_beats: Int,
  lifted: Int,
  on_orchards: Int,
  on_hay: Int,
  elsewhere: Int,
  aloft: Int,
}

spec fn rain_on_fields(fields: [Field], today: Flight) -> Int {
  fields.sum(field => today.weather.landed[field.from..field.to].sum())
}

pub fn Ledger.of(today: Flight) -> Ledger {
  claim result.wet_beats + result.dry_beats + result.wasted_beats == today.beats.size
  claim result.on_orchards + result.on_hay + result.elsewhere + result.aloft == result.lifted
  claim result.dry_beats == today.beats.count(beat => beat.water <= 0 and not beat.is_feeble)
  claim result.wasted_beats == today.beats.count(beat => beat.water <= 0 and beat.is_feeble)
  claim result.lifted == today.weather.total - today.weather.mist.sum()
  claim result.aloft == today.weather.water_aloft()
  claim result.on_hay
    == rain_on_fields(today.island.fields.filter(field => field.crop == :hay), today)
  claim result.on_orchards
    == rain_on_fields(today.island.fields.filter(field => field.crop != :hay), today)

  yields = Harvest(today.island, today.weather).yields
  on_orchards = yields.sum(each => if each.field.crop == :hay { 0 } else { each.rain })
  on_hay = yields.sum(each => if each.field.crop == :hay { each.rain } else { 0 })
  Ledger {
    wet_beats: today.beats.count(beat => beat.water > 0),
    dry_beats: today.beats.count(beat => beat.water <= 0 and not beat.is_feeble),
    wasted_beats: today.beats.count(beat => beat.water <= 0 and beat.is_feeble),
    lifted: today.beats.sum(beat => beat.water),
    on_orchards,
    on_hay,
    elsewhere: today.weather.landed.sum() - on_orchards - on_hay,
    aloft: today.weather.clouds.sum(cloud => cloud.water),
  }
}
