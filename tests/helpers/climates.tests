// The climates and sites that the tests share.
import weather { Climate, Figures, Place, Site }
import /model/sunshine { Sunshine }

// Each of these is one month's figures, which a test usually gives to all twelve.
pub const farm = Figures { rain: 50.0, wet_days: 10.0, low: 7.0, high: 15.0 }
pub const monsoon = Figures { ..farm, rain: 800.0, wet_days: 25.0 }
pub const desert = Figures { rain: 2.0, wet_days: 0.5, low: 32.0, high: 47.0 }
pub const mild = Figures { rain: 60.0, wet_days: 10.0, low: 5.0, high: 15.0 }
pub const summer = Figures { rain: 15.0, wet_days: 5.0, low: 14.0, high: 25.0 }

pub const rainless_farm = Figures { ..farm, rain: 0.0, wet_days: 0.0 }
pub const rainless_summer = Figures { ..summer, rain: 0.0, wet_days: 0.0 }

// With no rain, the usual middle temperature is exactly 20.
pub const steppe = Figures { rain: 0.0, wet_days: 0.0, low: 15.0, high: 25.0 }

// A dry winter and a sudden monsoon, with a month of no rain and a month of nothing else.
pub const seasonal = [
  Figures { rain: 4.0, wet_days: 1.0, low: 8.0, high: 22.0 },
  Figures { rain: 12.0, wet_days: 3.0, low: 10.0, high: 25.0 },
  Figures { rain: 0.0, wet_days: 0.0, low: 15.0, high: 31.0 },
  Figures { rain: 15.0, wet_days: 2.0, low: 21.0, high: 37.0, wet_spell: 1.0 },
  Figures { rain: 30.0, wet_days: 3.0, low: 26.0, high: 41.0, drift: 2.0 },
  Figures { rain: 300.0, wet_days: 20.0, low: 27.0, high: 36.0, wet_spell: 6.0, drift: 2.0 },
  Figures { rain: 600.0, wet_days: 31.0, low: 26.0, high: 31.0, drift: 1.0 },
  Figures { rain: 450.0, wet_days: 25.0, low: 25.0, high: 31.0, wet_spell: 10.0, drift: 1.0 },
  Figures { rain: 150.0, wet_days: 12.0, low: 24.0, high: 33.0, wet_spell: 4.0, drift: 2.0 },
  Figures { rain: 20.0, wet_days: 3.0, low: 19.0, high: 33.0 },
  Figures { rain: 6.0, wet_days: 1.5, low: 13.0, high: 28.0 },
  Figures { rain: 8.0, wet_days: 2.0, low: 8.0, high: 23.0 },
]

pub fn with_sunshine(sunshine: [F64; 12], figures: Figures = farm) -> [Figures; 12] {
  var months = [figures; 12]
  for i, figure in sunshine { months[i].sunshine = figure }
  months
}

pub const london_sunshine = [0.75, 1.35, 2.4, 3.8, 4.7, 5.1, 4.9, 4.1, 3.0, 1.8, 0.95, 0.6]
pub const arctic_sunshine = [0.0, 0.02, 0.7, 2.6, 4.8, 5.3, 4.3, 2.6, 1.0, 0.1, 0.0, 0.0]

pub fn london(figures: Figures = farm) -> Climate {
  Climate(with_sunshine(london_sunshine, figures), 51.5)
}

pub fn arctic() -> Climate { Climate(with_sunshine(arctic_sunshine), 78.0) }

pub fn climate_refusal(months: [Figures; 12], latitude: F64? = none) -> Text {
  _ = Climate(months, latitude) catch e { return "{e}" }
  "accepted"
}

pub fn model_of(climate: Climate) -> Sunshine {
  Sunshine.of(climate) else panic("it has a latitude")
}

// A site with the same figures all year. If they have sunshine, it's on the equator.
pub fn site_at(figures: Figures, east: F64 = 0.0, north: F64 = 0.0) -> Site {
  Site {
    climate: Climate([figures; 12], figures.sunshine.map(_ => 0.0)),
    place: Place { east, north },
  }
}

// Such sites along a line, at these distances from its start.
pub fn sites_along(kilometres: [F64], figures: Figures) -> List<Site> {
  kilometres.map(east => site_at(figures, east))
}

// A site with one month's figures up to July, and another's after that.
pub fn changing_site(early: Figures, late: Figures, east: F64) -> Site {
  var months = [early; 12]
  for i in 7..12 { months[i] = late }
  Site { climate: Climate(months), place: Place { east } }
}
