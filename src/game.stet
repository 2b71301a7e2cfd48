// A game's settings and its labs, which everyone in it may see.
import ./world { Variable }

pub type Title = Text where not it.is_blank() and it.size <= 200, "must have 1 to 200 bytes"
pub type Days = Int where 2 <= it <= 60
pub type DailyGrant = Int where 50 <= it <= 500

// The longest day is a week, for a class that meets weekly.
pub type DayMinutes = Int where 1 <= it <= 10_080

pub data Game {
  instructor: Text,
  title: Title,
  days: Days,
  day_minutes: DayMinutes,
  daily_grant: DailyGrant,
  variables: List<Variable>,  // in alphabetical order, which says nothing of what causes what
}

pub type LabName = Text where not it.is_blank() and it.size <= 80, "must have 1 to 80 bytes"

// One student plays each lab.
pub data Lab { name: LabName }
