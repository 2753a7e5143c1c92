// Reads a picture of some days, in which `#` is wet, `.` is dry and a space is missing.
fn pictured(start: Date, picture: Str) -> List<Day> {
  var days = List<Day>(), date = start
  for mark in picture.bytes {
    if mark != ' ' {
      days.push(Day(date, if mark == '#' { 4.0 } else { 0.0 }, 5.0, 15.0))
    }

    date = date.next()
  }

  days
}

const april = Date { year: 2027, month: 4, day: 1 }

test "a month's summary has its totals and the lengths of its spells" {
  days = pictured(april, "..###....#......##....####....")
  record = Record(each(days, days.reversed()))
  summary = record.summaries()[3] else panic("April has days")
  expect summary == Summary {
    rain: 40.0,
    wet_days: 10.0,
    wet_spell: 2.5,
    dry_spell: 38.0 / 8.0,
    low: 5.0,
    high: 15.0,
  }

  expect record.summaries().count(month => month is none) == 11
  expect (record.longest_spell(true), record.longest_spell(false)) == (4, 6)
}

test "a gap is neither wet nor dry" {
  record = Record(pictured(april, "## ###  ..."))
  summary = record.summaries()[3] else panic("April has days")
  expect summary.wet_days == 30.0 * 5.0 / 8.0
  expect summary.wet_spell is none and summary.dry_spell is none
  expect record.longest_spell(true) == 3
}

test "a spell that spans two months counts for both" {
  record = Record(pictured(Date { ..april, day: 28 }, ".####."))
  expect record.summaries()[3]?.wet_spell == 4.0 and record.summaries()[4]?.wet_spell == 4.0
}

test "a repeated date is refused" {
  expect Record(pictured(april, "#..") + pictured(april, " #")) fails RepeatedDate {
    date: Date { day: 2, .. },
  }
}
