// The most sunshine that can reach level ground, in kWh/m² a day.

import math { tau }
import ./calendar { Date, Month }

// Latitudes are in degrees, and north is positive.
pub fn is_latitude(degrees: F64) -> Bool { -90.0 <= degrees <= 90.0 }

// Returns 85% of what reaches the top of the atmosphere. That's zero in polar night.
pub fn ceiling(latitude: F64, date: Date) -> F64 {
  claim result >= 0.0

  place = latitude.to_radians()
  orbit = tau * F64(date.day_of_year()) / 365.0
  declination = 0.409 * (orbit - 1.39).sin()
  sunset = (-place.tan() * declination.tan()).clamp(-1.0, 1.0).acos()
  exposure =
    sunset * place.sin() * declination.sin() + place.cos() * declination.cos() * sunset.sin()

  // At the edge of polar night the two terms cancel, and rounding could leave less than zero.
  (8.88 * (1.0 + 0.033 * orbit.cos()) * exposure).max_ignoring_nan(0.0)
}

// Returns a month's mean ceiling in a 365-day year, which is the most that its figure can be.
pub fn mean_ceiling(latitude: F64, month: Month) -> F64 {
  month.dates_in(common_year).sum(date => ceiling(latitude, date)) / F64(month.common_days)
}

const common_year = 2001
