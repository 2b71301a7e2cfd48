// An invented world: variables, and the hidden links by which one moves another.
//
// Everything is measured in whole points, and the noise in a measurement has a standard deviation
// of 100. So an effect of 50 points is a Cohen's d of 0.5.
import json { Json }
import random { Rng }

pub type Variable = Text
  where 1 <= it.size <= 40 and it.bytes.all(byte => byte is 'a'..='z' | '0'..='9' | '_'),
    "must be 1 to 40 lower-case letters, digits or underscores"

pub type VariableCount = Int where 2 <= it <= 12

// How far the outcome moves when its cause rises by 100 points.
pub type Strength = Int where -100 <= it <= 100 and it != 0, "must be -100 to 100, and not 0"

pub data Link is Json { cause: Variable, outcome: Variable, strength: Strength }

// A cause is listed before its outcomes, so there are no loops. That order is part of the secret.
pub data World is Json { variables: List<Variable>, links: List<Link> }
  where is_well_formed(variables, links),
    "needs 2 to 12 different variables, and different links that each lead to a later variable"

fn is_well_formed(variables: [Variable], links: [Link]) -> Bool {
  2 <= variables.size <= 12
    and links.size <= 66
    and variables.all(variable => variables.count(other => other == variable) == 1)
    and links.all(link => {
      variables.find(link.cause) is some(start)
        and variables.find(link.outcome) is some(end)
        and start < end
        and links.count(other => other.cause == link.cause and other.outcome == link.outcome) == 1
    })
}

const names: List<Variable> = [
  "amber_fog", "bell_moss", "cloud_eels", "dream_salt", "echo_bloom", "ember_frost",
  "glass_rain", "glow_worms", "honey_tide", "ink_pollen", "lantern_kelp", "moon_rust",
  "moth_song", "night_coral", "owl_static", "river_hum", "root_thunder", "shadow_yeast",
  "sleep_sand", "snail_speed", "star_lichen", "stone_sweat", "velvet_wind", "whisper_ice",
]

const strengths: List<Strength> = [-80, -55, -35, 25, 35, 45, 55, 70, 90]

// Links are sparse, so most hunches are wrong and a lone significant result is often a fluke.
pub fn invent(count: VariableCount, edit rng: Rng) -> World {
  var variables = rng.sample(names, count), pairs = List<(Int, Int)>()
  rng.shuffle(edit variables)
  for end in 0..count {
    for start in 0..end { pairs.push((start, end)) }
  }

  var links = List<Link>()
  for (start, end) in rng.sample(pairs, count - 1) {
    strength = strengths[rng.below(strengths.size)]
    links.push(Link { cause: variables[start], outcome: variables[end], strength })
  }

  World { variables, links }
}

// How far `outcome` truly moves, along every chain of links, when `cause` is raised by 100 points.
// Each step of a chain is rounded toward zero.
pub fn World.effect(self, cause: Str, outcome: Str) -> Int {
  var shifts = Map<Text, Int>()
  for variable in @variables {
    var shift = if variable == cause { 100 } else { 0 }
    for link in @links {
      if link.outcome == variable { shift += shifts[link.cause] * link.strength / 100 }
    }

    shifts[variable] = shift
  }

  shifts[outcome]
}

// One subject's noisy reading. Twelve dice add up to nearly a normal curve, with no floats.
pub fn measure(true_value: Int, edit rng: Rng) -> i32 {
  var reading = true_value - 594
  for _ in 0..12 { reading += rng.below(100) }
  i32(reading)
}
