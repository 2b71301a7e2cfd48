// What a lab has published, which everyone in the game can read.
import ./evidence { Analysis }
import ./world { Variable }

// A note puts a result on the record, and claims nothing.
pub type Kind = note

// A paper reports one outcome of one study. `study` is the author's own number for it, which stays
// private, since a gap in those would count the shelved ones.
pub data Paper {
  author: Text,
  study: Int,
  day: Size,
  cause: Variable,
  outcome: Variable,
  result: Analysis,
  is_planned: Bool,
  kind: Kind,
}
