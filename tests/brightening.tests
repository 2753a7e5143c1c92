// How scripted sunshine reaches days and sites whose sunshine is unlike the script's own.
import random
import weather { Day, Figures, Generator, Site }
import /model/sunshine { Sunshine }
import ./helpers/climates { farm, model_of, rainless_farm, site_at }
import ./helpers/draws { Level }
import ./helpers/measures { ceiling_at, deviation, mean, mean_sunshine, sunshine_of }
import ./helpers/runs { july, july_days, replayed }

const sunny = Figures { ..rainless_farm, sunshine: 7.0 }

fn varied(figures: Figures) -> Figures { Figures { ..figures, sunshine_variation: 0.4 } }

fn varied_and_plain(figures: Figures) -> [Site; 2] {
  [site_at(varied(figures)), site_at(figures, 2.0)]
}

test "a bright script where sunshine varies a lot dulls neither the neighbor nor the next day" {
  (sites, scripts) = (varied_and_plain(sunny), [(0, Day(july(16), 0.0, 7.0, 15.0, 7.3))])
  expect 6.9 <= mean_sunshine(july_days(sites, scripts, 1, 16)) <= 7.6
  expect 6.8 <= mean_sunshine(july_days(sites, scripts, 0, 17)) <= 7.6
}

test "a dark script there doesn't brighten the neighbor" {
  sites = varied_and_plain(Figures { ..farm, sunshine: 1.5 })
  expect mean_sunshine(july_days(sites, [(0, Day(july(16), 5.0, 7.0, 15.0, 0.3))], 1, 16)) < 1.0
}

test "a site's own weather doesn't brighten a neighbor whose sunshine varies more" {
  expect 6.7 <= mean_sunshine(replayed([site_at(sunny), site_at(varied(sunny), 2.0)])) <= 7.3
}

type Eighths = Int where -8 <= it <= 8
type Sunlight { sunshine: Level, variation: Level, persistence: Level, has_rain: Bool }

fn pair(skies: [Sunlight; 2], distance: Level) -> [Site; 2] {
  [site_with(skies[0], 0.0), site_with(skies[1], [0.0, 2.0, 30.0, 150.0][distance])]
}

const usual_sunshine = [4.5, 1.5, 3.0, 7.0]

fn site_with(sky: Sunlight, east: F64) -> Site {
  figures = Figures {
    ..if sky.has_rain { farm } else { sunny },
    sunshine: usual_sunshine[sky.sunshine],
    sunshine_variation: [0.0, 0.17, 0.3, 0.4][sky.variation],
    sunshine_persistence: [0.4, 0.0, 0.6, 0.7][sky.persistence],
  }

  site_at(figures, east)
}

// Returns how much more sunshine a day has than an average wet or dry one.
fn extra(model: Sunshine, day: Day, is_wet: Bool) -> F64 {
  sunshine_of(day) - ceiling_at(0.0, day.date) * model.usual_share(day.date, is_wet)
}

// Such scripts are repeated every 8 days, in place of many runs.
test "whatever their sunshine, days and sites go a script's way, and no further if they're as sunny" (
  skies: [Sunlight; 2],
  distance: Level,
  toward_ceiling: Eighths,
  is_wet: Bool,
) {
  set_time_limit(120s)
  sites = pair(skies, distance)
  models = sites.map(site => model_of(site.climate))
  var generator = Generator(sites, july(1), random.new(1)), date = july(1), scripted = List<F64>()
  for _ in 0..256 {
    usual = models[0].usual_share(date, is_wet)
    room = if toward_ceiling > 0 { 1.0 - usual } else { usual }
    share = usual + 0.999 * room * F64(toward_ceiling) / 8.0
    day = Day(date, if is_wet { 5.0 } else { 0.0 }, 7.0, 15.0, share * ceiling_at(0.0, date))
    generator.script(0, day)
    scripted.push(extra(models[0], day, is_wet))
    for _ in 0..8 { date = date.next() }
  }

  for site, record in generator.run(256 * 8) {
    // 5 mm is ordinary where there's rain, and then doesn't dull a site that has none.
    rain_dulls = skies[site].has_rain or not skies[0].has_rain
    for days_after in [0, 1, 2, 7] {
      days = List.filled_by(256, i => record[8 * i + days_after])
      extras = days.map(day => extra(models[site], day, day.is_wet and rain_dulls))

      // The mean of 256 days is allowed four standard errors.
      margin = deviation(extras) / 4.0 + 1e-6
      if toward_ceiling >= 0 { expect mean(extras) >= -margin }
      if toward_ceiling <= 0 { expect mean(extras) <= margin }
      if skies[site].sunshine == skies[0].sunshine {
        expect mean(extras).abs() <= 1.1 * mean(scripted).abs() + margin
      }
    }
  }
}

test "whatever their sunshine, scripting a site's own weather leaves a neighbor with its average" (
  skies: [Sunlight; 2],
  distance: Level,
) {
  set_time_limit(120s)
  days = replayed(pair(skies, distance), 60 * 61)
  stretches = days.chunks(61).map(mean_sunshine)
  usual = usual_sunshine[skies[1].sunshine]
  expect mean(stretches).is_near(usual, 0.02 * usual + deviation(stretches) / 2.0)
}

test "ordinary sunshine at a dull site reaches one that's as dull, and barely moves a sunny one" {
  (usual, expected) = each((3.0, 4.0), (7.0, 7.2))
  sites = [
    site_at(Figures { ..sunny, sunshine: 3.0 }),
    site_at(Figures { ..sunny, sunshine: usual }, 2.0),
  ]
  days = july_days(sites, [(0, Day(july(16), 0.0, 7.0, 15.0, 4.0))], 1, 16)
  expect mean_sunshine(days).is_near(expected, 0.1)
}

test "a fog that's a freak at a dull site reaches a sunny one next door" {
  sites = [site_at(Figures { ..sunny, sunshine: 3.0 }), site_at(sunny, 2.0)]
  days = july_days(sites, [(0, Day(july(16), 0.0, 7.0, 15.0, 0.1))], 1, 16, 50)
  expect mean_sunshine(days).is_near(2.0, 0.5)
}

test "a month with no wet days is dulled by its own scripted rain, and by a freak next door" {
  (site, rain, expected) = each((1, 5.0, 4.1), (0, 80.0, 4.1), (0, 5.0, 7.0))
  sites = [site_at(farm), site_at(sunny, 2.0)]
  days = july_days(sites, [(site, Day(july(16), rain, 7.0, 15.0))], 1, 16, 200)
  expect mean_sunshine(days).is_near(expected, 0.4)
}
