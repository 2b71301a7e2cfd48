// A game's settings, its calendar and its labs, which everyone in it may see.
import error
import ./world { Variable }

pub type Title = Text where not it.is_blank() and it.size <= 200, "must have 1 to 200 bytes"
pub type Days = Int where 2 <= it <= 60
pub type DailyGrant = Int where 50 <= it <= 500

// The longest day is a week, for a class that meets weekly.
pub type DayMinutes = Int where 1 <= it <= 10_080

pub data Game {
  instructor: Text,
  title: Title,
  days: Days,
  day_minutes: DayMinutes,
  daily_grant: DailyGrant,
  variables: List<Variable>,  // in alphabetical order, which says nothing of what causes what
  // Whether last replications answer late challenges. The default is for older, stored games.
  answers_late_challenges: Bool = false,
  // Deadlines go by this count and never by the clock, which can be set back. Day 0 is for
  // enrolling, and lasts until the instructor ends it.
  day: Size = 0,
  day_ends_at: Moment? = none,
  is_revealed: Bool = false,
} where day <= days and not (is_revealed and day_ends_at is not none)

// Every lab has had this much so far, even one that was enrolled late.
pub fn Game.granted(self) -> Size { @day * @daily_grant }

pub fn Game.has_tomorrow(self) -> Bool { @day < @days and not @is_revealed }

// The last day has no end, so labs can publish until the reveal.
pub fn Game.start_next_day(edit self, now: Moment) {
  require @has_tomorrow()

  @day += 1
  length = Duration.from_seconds(@day_minutes * 60)
  @day_ends_at = if @has_tomorrow() { next_deadline(@day_ends_at, length, now) } else { none }
}

pub fn Game.check_open(self) {
  if @is_revealed { fail error.conflict("the game is over", code: "game_over") }
}

// Days keep to their schedule, unless one was ended early or an outage has left less than half of
// the next. So an outage never burns through the days that labs had left.
fn next_deadline(last: Moment?, length: Duration, now: Moment) -> Moment {
  if last is some(due) and due <= now <= due + length / 2 { due + length } else { now + length }
}

pub type LabName = Text where not it.is_blank() and it.size <= 80, "must have 1 to 80 bytes"

// A game's id, and the id of the member who plays the lab.
pub type LabKey = (Text, Text)

// One student plays each lab.
pub data Lab { name: LabName }
