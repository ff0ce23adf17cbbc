// What the fields yield, and the stars that a flight earns.
import ./flight { Flight }
import ./island { Crop, Field, Island }
import ./weather { Weather }

// What a hayfield yields if it stays dry.
pub const hay_loads = 10

// The share of the best possible harvest that counts as a good one.
pub const good_percent = 80

pub fn most_loads(crop: Crop) -> Int {
  match crop {
    :fruit(thirst) => thirst
    :hay => hay_loads
  }
}

// A unit of rain ripens a load of fruit, until the orchard has had enough, or spoils a load of hay.
pub fn loads(crop: Crop, rain: Int) -> Int {
  require rain >= 0
  claim 0 <= result <= most_loads(crop)

  match crop {
    :fruit(thirst) => min(rain, thirst)
    :hay => max(hay_loads - rain, 0)
  }
}

pub proof fn orchards_want_rain_and_hay_does_not(thirst: island.Thirst, less: Size, more: Size) {
  require less < more
  claim loads(:fruit(thirst), less) <= loads(:fruit(thirst), more)
  claim loads(:hay, less) >= loads(:hay, more)
  claim (loads(:fruit(thirst), less) == thirst) == (less >= thirst)
  claim (loads(:hay, less) == hay_loads) == (less == 0)
  claim loads(:fruit(thirst), 0) == 0
}

// With what a dry field yields, this settles the loads for any amount of rain.
pub proof fn a_unit_ripens_or_spoils_one_load(thirst: island.Thirst, rain: Size, one_more: Size) {
  require one_more == rain + 1

  spec ripened = loads(:fruit(thirst), one_more) - loads(:fruit(thirst), rain)
  spec spoiled = loads(:hay, rain) - loads(:hay, one_more)
  claim ripened == (if rain < thirst { 1 } else { 0 })
  claim spoiled == (if rain < 10 { 1 } else { 0 })
}

pub data Yield { field: Field, rain: Int, loads: Int }

pub type Harvest { pub readonly yields: List<Yield> }

// Each field is judged by the rain that landed on its own strips, and by nothing else.
pub fn Harvest.new(island: Island, weather: Weather) -> Harvest {
  claim result.yields.size == island.fields.size
  claim every at, field in island.fields {
    result.yields[at].field == field
      and result.yields[at].rain == weather.landed[field.from..field.to].sum()
      and result.yields[at].loads == loads(field.crop, result.yields[at].rain)
  }

  yields = island.fields.map(field => {
    rain = weather.landed[field.from..field.to].sum()
    Yield { field, rain, loads: loads(field.crop, rain) }
  })

  Harvest { yields }
}

pub fn Harvest.loads(self) -> Int { @yields.sum(each => each.loads) }
pub fn Harvest.most_loads(self) -> Int { @yields.sum(each => most_loads(each.field.crop)) }

// The fewest loads that make a good harvest.
pub fn Harvest.good_loads(self) -> Int { (@most_loads() * good_percent).ceil_div(100) }

pub type Star = home | good_harvest | perfect_harvest

spec fn has_had_its_wish(field: Field, weather: Weather) -> Bool {
  rain = weather.landed[field.from..field.to].sum()
  if field.crop is :fruit(thirst) { rain >= thirst } else { rain == 0 }
}

pub fn stars(flight: Flight) -> List<Star> {
  spec yields = Harvest(flight.island, flight.weather).yields
  spec possible = yields.sum(each => most_loads(each.field.crop))
  claim result.has(:home) == (flight.status == :home)
  claim result.has(:good_harvest) == (5 * yields.sum(each => each.loads) >= 4 * possible)

  // Plenty in one field never makes up for a loss in another.
  claim result.has(:perfect_harvest)
    == every field in flight.island.fields { has_had_its_wish(field, flight.weather) }

  // No star is given twice.
  claim result.size == Star.all.count(star => result.has(star))

  Harvest(flight.island, flight.weather).stars(flight.status == :home)
}

fn Harvest.stars(self, is_home: Bool) -> List<Star> {
  Star.all.filter(star => match star {
    :home => is_home
    :good_harvest => @loads() >= @good_loads()
    :perfect_harvest => @loads() == @most_loads()
  })
}
