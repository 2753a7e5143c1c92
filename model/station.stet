// One site's weather as it goes from day to day.

import ./blending/calm { Calmed }
import ./blending/lead { Lead }
import ./blending/pull { Pull }
import ./blending/storm { Storm }
import ./bounds { Bounds, Extremes }
import ./calendar { Date, Month, MonthNumber }
import ./climate { Climate }
import ./day { Day }
import ./fields { Fields, Scores }
import ./numerics { normal_share_below }
import ./rain { Outlook, Rain }
import ./temperature { Temperature, TemperatureAim, TemperatureEffect, stretch_wander }
import ./wander { Departure }

// How a day departs from the usual. `dryness` is a standard normal score, and a low one means
// rain. `stretch` widens the range from low to high.
pub data Anomaly { dryness: F64, warmth: Calmed, stretch: F64 }

type MonthModel { rain: Rain, temperature: Temperature, bounds: Bounds, lingering: F64 }
type Yesterday { was_wet: Bool, wet_share: F64, anomaly: Anomaly }

pub type Station { months: List<MonthModel>, yesterday: Yesterday } where months.size == 12

// `lingering` has the share of a script's warmth that's still there the next day, for each month.
// The scores make up a typical day before `start`, so that the first day is as varied as any.
pub fn Station.new(climate: Climate, lingering: [F64; 12], start: Date, scores: Scores) -> Station {
  months = List.filled_by(12, index => {
    rain = Rain(climate.months[index], Month.all[index])
    temperature = Temperature(climate, index, rain.wet_share)
    bounds = Bounds(climate, index, rain.wet_share)
    MonthModel { rain, temperature, bounds, lingering: lingering[index] }
  })

  month = months[start.month - 1]
  size = month.temperature.warmth_wander.size
  yesterday = Yesterday {
    was_wet: normal_share_below(scores.dryness) < month.rain.wet_share,
    wet_share: month.rain.wet_share,
    anomaly: Anomaly {
      dryness: scores.dryness,
      warmth: Calmed { free: Departure.settled(size, scores.warmth) },
      stretch: stretch_wander.size * scores.stretch,
    },
  }

  Station { months, yesterday }
}

fn Station.month(self, date: Date) -> read MonthModel { @months[date.month - 1] }

pub spec fn Station.extremes(self, month: MonthNumber) -> Extremes {
  @months[month - 1].bounds.extremes
}

pub fn Station.lingering(self, today: Date) -> F64 { @month(today).lingering }

pub fn Station.aim_of(self, day: Day) -> TemperatureAim { @month(day.date).temperature.aim_of(day) }

pub fn Station.outlook(self, today: Date) -> Outlook {
  month = @month(today).rain
  Outlook { month, chance: month.chance(@yesterday.wet_share, @yesterday.was_wet) }
}

// Returns the anomaly that follows from yesterday's by chance alone.
fn Station.drift(self, today: Date, scores: Scores) -> Anomaly {
  before = @yesterday.anomaly
  month = @month(today)
  Anomaly {
    dryness: scores.dryness,
    warmth: before.warmth.step(month.temperature.warmth_wander, scores.warmth, month.lingering),
    stretch: stretch_wander.step(before.stretch, scores.stretch),
  }
}

// Returns today's anomaly at each station, allowing for the scripted days there and nearby. It's
// inlined to keep a lone site fast.
pub inline fn anomalies(
  stations: [Station],
  today: Date,
  fields: Fields,
  scores: [Scores],
  leads: [Lead],
) -> List<Anomaly> {
  proved require scores.size == stations.size and fields.rain.site_count() == stations.size
  proved require every lead in leads { 0 <= lead.site < stations.size }
  claim never panics
  claim result.size == stations.size

  free = List.filled_by(stations.size, site => stations[site].drift(today, scores[site]))
  if leads.is_empty() { return free }

  dryness_pulls =
    leads.map(lead => (lead.site, stations[lead.site].dryness_pull(today, free[lead.site], lead)))
  calm_pulls =
    leads.map(lead => (lead.site, stations[lead.site].calm_pull(today, free[lead.site], lead)))
  dryness = pull.spread(dryness_pulls, fields.rain)
  calm = pull.spread(calm_pulls, fields.temperature)
  List.filled_by(free.size, site => Anomaly {
    ..free[site],
    dryness: free[site].dryness + dryness[site],
    warmth: free[site].warmth.shifted(calm[site]),
  })
}

fn Station.dryness_pull(self, today: Date, free: Anomaly, lead: Lead) -> Pull {
  storm.dryness_pull(@outlook(today), free.dryness, lead)
}

fn Station.calm_pull(self, today: Date, free: Anomaly, lead: Lead) -> Pull {
  free.warmth.pull(@yesterday.anomaly.warmth, @lingering(today), lead.days_ahead)
}

// Returns the weather that an anomaly stands for today, with any effect of scripts, and a
// scripted storm if one reaches it.
pub fn Station.weather(
  self,
  today: Date,
  anomaly: Anomaly,
  effect: TemperatureEffect?,
  storm: Storm?,
) -> Day {
  claim never panics
  claim result.date == today and result.sunshine is none
  claim @extremes(today.month).allow(result)

  month = @month(today)
  outlook = @outlook(today)
  amount = if storm is some(near) {
    near.amount(outlook, anomaly.dryness)
  } else {
    outlook.amount(anomaly.dryness)
  }

  is_wet = amount is not none
  middle =
    month.temperature.middle(today, is_wet, anomaly.warmth.by_chance() + (effect?.warmth else 0.0))
  range = month.temperature.range(today, is_wet, anomaly.stretch, effect)

  // The anomaly is left as it is, so that a record limits neither the next month nor a neighbor.
  month.bounds.hold(day.around(today, amount, middle, range))
}

// Says whether a day gets a wet day's sunshine.
pub fn Station.is_overcast(self, today: Day, near: Storm?) -> Bool {
  today.is_wet and storm.rain_dulls(@month(today.date).rain, near)
}

// Ends the day, which tomorrow then follows from.
pub fn Station.remember(edit self, today: Day, anomaly: Anomaly) {
  wet_share = @month(today.date).rain.wet_share
  @yesterday = Yesterday { was_wet: today.is_wet, wet_share, anomaly }
}
