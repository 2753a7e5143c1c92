// How a script's temperatures reach a site whose figures differ from those of the script's own.
import weather { Day, Figures }
import ./samples { july, july_runs, mean, sites_along }

// With no rain, the usual middle temperature is exactly 20.
const rainless = Figures { rain: 0.0, wet_days: 0.0, low: 15.0, high: 25.0 }

test "a heat wave doesn't pile up at a more persistent site next door" {
  sites = sites_along([0.0], Figures { ..rainless, persistence: 0.5 })
    + sites_along([2.0], Figures { ..rainless, persistence: 0.8 })
  wave = List.filled_by(10, i => (0, Day(july(12 + i), 0.0, 25.0, 35.0)))
  expect mean(july_runs(sites, wave, 100).map(records => records[1][20].high)).is_near(35.0, 0.5)
}
