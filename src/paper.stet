// What a lab has published, which everyone in the game can read.
import ./evidence { Analysis }
import ./world { Variable }

// The claims that a claim builds on, and all that it leans on through any chain of those. A claim
// can only build on earlier ones, so this never changes.
pub data Footing { builds_on: List<Int>, leans_on: Set<Int> }

// A note puts a result on the record, a discovery makes a claim of it, and a challenge sets it
// against a rival's claim. A defense is the study that a claim's author promised to publish.
pub type Kind = note | discovery(Footing) | challenge(target: Int) | defense(target: Int)

// A paper reports one outcome of one study. `study` is the author's own number for it, which stays
// private, since a gap in those would count the shelved ones.
pub data Paper {
  author: Text,
  study: Int,
  day: Size,
  cause: Variable,
  outcome: Variable,
  result: Analysis,
  is_planned: Bool,
  kind: Kind = :note,
}
