// Generates endless daily weather from monthly summaries. Rain is in millimetres, and temperatures
// are in degrees Celsius.

pub module

import ./model/calendar
import ./model/climate
import ./model/day
import ./model/figures
import ./model/generator
import ./model/neighbors

pub type MonthNumber = calendar.MonthNumber

pub type Month = calendar.Month
pub type Date = calendar.Date
pub type Day = day.Day
pub type InvalidDay = day.InvalidDay
pub type DayFault = day.DayFault

pub type Figures = figures.Figures
pub type Climate = climate.Climate
pub type InvalidMonth = figures.InvalidMonth
pub type MonthFault = figures.MonthFault
pub type Figure = figures.Figure

pub type Site = generator.Site
pub type Generator = generator.Generator
pub type Place = neighbors.Place
pub type Reach = neighbors.Reach
pub type InvalidLayout = generator.InvalidLayout
pub type InvalidScript = generator.InvalidScript
pub type ScriptFault = generator.ScriptFault
