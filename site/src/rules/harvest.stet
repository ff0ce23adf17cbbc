// What the fields yield, and the stars that a flight earns.
import ./flight { Flight }
import ./island { Crop, Field, Island }
import ./weather { Weather }

// What a hayfield yields if it stays dry.
pub const hay_loads = 10

// The share of the best possible harvest that counts as a good one.
pub const good_percent = 80

pub fn most_loads(crop: Crop) -> Int {
  match crop {
    :fruit(thirst) => thirst
    :hay => hay_loads
  }
}

// A unit of rain ripens a load of fruit, until the orchard has had enough, or spoils a load of hay.
pub fn loads(crop: Crop, rain: Int) -> Int {
  require rain >= 0
  claim 0 <= result <= most_loads(crop)

  match crop {
    :fruit(thirst) => min(rain, thirst)
    :hay => max(hay_loads - rain, 0)
  }
}

pub proof fn orchards_want_rain_and_hay_does_not(thirst: island.Thirst, less: Size, more: Size) {
  require less < more
  claim loads(:fruit(thirst), less) <= loads(:fruit(thirst), more)
  claim loads(:hay, less) >= loads(:hay, more)
  claim (loads(:fruit(thirst), less) == thirst) == (less >= thirst)
  claim (loads(:hay, less) == hay_loads) == (less == 0)
  claim loads(:fruit(thirst), 0) == 0
}

pub data Yield { field: Field, rain: Int, loads: Int }

pub type Harvest { pub readonly yields: List<Yield> }

// Each field is judged by the rain that landed on its own strips, and by nothing else.
pub fn Harvest.new(island: Island, weather: Weather) -> Harvest {
  claim result.yields.size == island.fields.size
  claim every at, field in island.fields {
    result.yields[at].field == field
      and result.yields[at].rain == weather.landed[field.from..field.to].sum()
      and result.yields[at].loads == loads(field.crop, result.yields[at].rain)
  }

  yields = island.fields.map(field => {
    rain = weather.landed[field.from..field.to].sum()
    Yield { field, rain, loads: loads(field.crop, rain) }
  })

  Harvest { yields }
}

pub fn Harvest.loads(self) -> Int { @yields.sum(each => each.loads) }
pub fn Harvest.most_loads(self) -> Int { @yields.sum(each => most_loads(each.field.crop)) }

// The fewest loads that make a good harvest.
pub fn Harvest.good_loads(self) -> Int { (@most_loads() * good_percent).ceil_div(100) }

pub type Star = home | good_harvest | perfect_harvest

pub fn stars(flight: Flight) -> List<Star> {
  Harvest(flight.island, flight.weather).stars(flight.status == :home)
}

fn Harvest.stars(self, is_home: Bool) -> List<Star> {
  Star.all.filter(star => match star {
    :home => is_home
    :good_harvest => @loads() >= @good_loads()
    :perfect_harvest => @loads() == @most_loads()
  })
}
