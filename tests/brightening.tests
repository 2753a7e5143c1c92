// How scripted sunshine reaches days and sites whose sunshine is unlike the script's own.
import weather { Day, Figures, Site }
import ./samples { july, july_days, mean_sunshine, replayed, site_at, temperate }

const sunny = Figures { rain: 0.0, wet_days: 0.0, low: 7.0, high: 15.0, sunshine: 7.0 }

fn varied(figures: Figures) -> Figures { Figures { ..figures, sunshine_variation: 0.4 } }

fn varied_and_plain(figures: Figures) -> [Site; 2] {
  [site_at(varied(figures)), site_at(figures, 2.0)]
}

test "a bright script where sunshine varies a lot dulls neither the neighbor nor the next day" {
  (sites, scripts) = (varied_and_plain(sunny), [(0, Day(july(16), 0.0, 7.0, 15.0, 7.3))])
  expect 6.9 <= mean_sunshine(july_days(sites, scripts, 1, 16)) <= 7.6
  expect 6.8 <= mean_sunshine(july_days(sites, scripts, 0, 17)) <= 7.6
}

test "a dark script there doesn't brighten the neighbor" {
  sites = varied_and_plain(Figures { ..temperate, sunshine: 1.5 })
  expect mean_sunshine(july_days(sites, [(0, Day(july(16), 5.0, 7.0, 15.0, 0.3))], 1, 16)) < 1.0
}

test "a site's own weather doesn't brighten a neighbor whose sunshine varies more" {
  expect 6.7 <= mean_sunshine(replayed([site_at(sunny), site_at(varied(sunny), 2.0)])) <= 7.3
}
