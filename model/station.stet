// One site's weather as it goes from day to day.

import ./calendar { Date, Month }
import ./climate { Climate }
import ./day { Day }
import ./numerics { normal_share_below }
import ./rain { Rain }
import ./temperature { Temperature, stretch_wander }

// A day's random numbers for one site, each from the standard normal distribution.
pub data Scores { dryness: F64, warmth: F64, stretch: F64 }

// How a day departs from the usual. `dryness` is a standard normal score, and a low one means
// rain. `warmth` is in degrees, and `stretch` widens the range from low to high.
pub data Anomaly { dryness: F64, warmth: F64, stretch: F64 }

type MonthModel { rain: Rain, temperature: Temperature }
type Yesterday { was_wet: Bool, wet_share: F64, anomaly: Anomaly }

pub type Station { months: List<MonthModel>, yesterday: Yesterday } where months.size == 12

// The scores make up a typical day before `start`, so that the first day is as varied as any.
pub fn Station.new(climate: Climate, start: Date, scores: Scores) -> Station {
  months = List.filled_by(12, index => {
    rain = Rain(climate.months[index], Month.all[index])
    MonthModel { rain, temperature: Temperature(climate.months, index, rain.wet_share) }
  })

  month = months[start.month - 1]
  yesterday = Yesterday {
    was_wet: normal_share_below(scores.dryness) < month.rain.wet_share,
    wet_share: month.rain.wet_share,
    anomaly: Anomaly {
      dryness: scores.dryness,
      warmth: month.temperature.warmth_wander.size * scores.warmth,
      stretch: stretch_wander.size * scores.stretch,
    },
  }

  Station { months, yesterday }
}

fn Station.month(self, date: Date) -> read MonthModel { @months[date.month - 1] }

fn Station.rain_chance(self, today: Date) -> F64 {
  @month(today).rain.chance(@yesterday.wet_share, @yesterday.was_wet)
}

// Returns the anomaly that follows from yesterday's by chance alone.
pub fn Station.drift(self, today: Date, scores: Scores) -> Anomaly {
  before = @yesterday.anomaly
  Anomaly {
    dryness: scores.dryness,
    warmth: @month(today).temperature.warmth_wander.step(before.warmth, scores.warmth),
    stretch: stretch_wander.step(before.stretch, scores.stretch),
  }
}

// Returns the weather that an anomaly stands for today.
pub fn Station.weather(self, today: Date, anomaly: Anomaly) -> Day {
  claim result.date == today

  month = @month(today)
  amount = month.rain.amount(@rain_chance(today), normal_share_below(anomaly.dryness))
  is_wet = amount is not none
  middle = month.temperature.middle(today, is_wet, anomaly.warmth)
  day.around(today, amount, middle, month.temperature.range(today, is_wet, anomaly.stretch))
}

// Ends the day, which tomorrow then follows from.
pub fn Station.remember(edit self, today: Day, anomaly: Anomaly) {
  wet_share = @month(today.date).rain.wet_share
  @yesterday = Yesterday { was_wet: today.is_wet, wet_share, anomaly }
}
