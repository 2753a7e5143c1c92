// Which scripts are accepted, that they appear as given, and that they wear off.
import random
import weather { Date, Day, Generator, InvalidScript }
import ./helpers/climates { mild, seasonal, sites_along }
import ./helpers/runs { july, july_runs, new_year, one_site }

type SiteNumber = Int where 0 <= it <= 2
type January = Int where 1 <= it <= 20
type Step = script(SiteNumber, January, u8, i8, u8) | next

fn january(day: Int) -> Date { Date { ..new_year, day } }

test "scripts agree with a plain list, whenever they're added" (steps: List<Step>, seed: Int) {
  var generator = Generator(sites_along([0.0, 0.0, 20.0], mild), new_year, random.new(seed))
  var accepted = List<(Int, Day)>(), made = List<List<Day>>()
  for step in steps {
    match step {
      :next => made.push(generator.next())
      :script(site, date, rain, low, range) => {
        day = Day(january(date), F64(rain) / 3.0, F64(low) / 7.0, F64(low) / 7.0 + F64(range))
        if date <= made.size {
          expect generator.script(site, day) fails InvalidScript { fault: :already_made, .. }
        } else if accepted.any(((at, other)) => at == site and other.date == day.date) {
          expect generator.script(site, day) fails InvalidScript { fault: :already_scripted, .. }
        } else {
          generator.script(site, day)
          accepted.push((site, day))
        }
      }
    }
  }

  for _ in 0..20 { made.push(generator.next()) }
  for (site, day) in accepted {
    expect made[day.date.day - 1][site] == day
    expect generator.scripted(site, day.date) is none
  }
}

test "a script appears even where the climate would never have it" {
  var generator = one_site(seasonal, 1)
  blizzard = Day(Date { year: 2001, month: 3, day: 10 }, 80.0, -30.0, -30.0)
  drought = Day(Date { year: 2001, month: 7, day: 10 }, 0.0, 0.1, 55.3)
  generator.script(0, drought)
  generator.script(0, blizzard)

  record = generator.run(365)[0]
  expect record.filter(day => day.date.month == 3 and day.is_wet) == [blizzard]
  expect record.filter(day => day.date.month == 7 and not day.is_wet) == [drought]
}

test "a script for a site that isn't there is refused" {
  var generator = one_site(seasonal, 1)
  site = each(-1, 1)
  generator.script(site, Day(new_year, 0.0, 1.0, 2.0)) catch e {
    expect "{e}" == "can't script 2001-01-01 at site {site}: there is no such site"
    return
  }

  panic("the script was accepted")
}

test "a script in the calendar's last two weeks appears" {
  start = Date { year: Int.max_value(), month: 12, day: 10 }
  var generator = Generator(sites_along([0.0, 2.0], mild), start, random.new(1))
  christmas = Day(Date { ..start, day: 25 }, 0.0, 1.0, 2.0)
  generator.script(0, christmas)
  expect generator.run(21)[0][15] == christmas
}

test "a script changes nothing before its lead-in, and wears off" {
  sites = sites_along([0.0, 30.0], mild)
  plain = july_runs(sites, [], 20, 60)
  scripted = july_runs(sites, [(0, Day(july(20), 0.0, 20.0, 30.0))], 20, 60)
  for seed, records in plain {
    for site, record in records {
      // The lead-in begins on 6 July.
      expect scripted[seed][site][..5] == record[..5]
      expect scripted[seed][site][5] != record[5]
      expect scripted[seed][site][59].rain == record[59].rain
      expect scripted[seed][site][59].high.is_near(record[59].high, 1e-4)
    }
  }
}
