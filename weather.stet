// Generates endless daily weather from monthly summaries. Rain is in millimetres, and temperatures
// are in degrees Celsius.

pub module

import ./model/calendar
import ./model/day

pub type MonthNumber = calendar.MonthNumber

pub type Month = calendar.Month
pub type Date = calendar.Date
pub type Day = day.Day
pub type InvalidDay = day.InvalidDay
pub type DayFault = day.DayFault
