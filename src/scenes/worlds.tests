// The worlds that scenes are played in.
//
// Simulated randomness is the same on each run, but a change in how much of it is drawn gives other
// data. So a scene has to look at a finding that could go either way, before it relies on it.

// Rain raises moss, which raises snails, which lower kale. Nothing touches owls. One study of owls
// in 20 is a fluke.
pub const garden = `
  {"variables":["rain","moss","snails","kale","owls"],"links":[
    {"cause":"rain","outcome":"moss","strength":100},
    {"cause":"moss","outcome":"snails","strength":100},
    {"cause":"snails","outcome":"kale","strength":-100}]}
  `

// The start of the garden's chain.
pub const meadow = `
  {"variables":["rain","moss","snails"],"links":[
    {"cause":"rain","outcome":"moss","strength":100},
    {"cause":"moss","outcome":"snails","strength":100}]}
  `

// Just its first link.
pub const lawn = `
  {"variables":["rain","moss"],"links":[{"cause":"rain","outcome":"moss","strength":100}]}
  `

// Four chains lead from rain to moss, so even the smallest study is sure to find that effect. A
// scene needs that if it races, since a long search of a race also redraws the data.
pub const swamp = `
  {"variables":["rain","dew","fog","moss","snails"],"links":[
    {"cause":"rain","outcome":"dew","strength":100},
    {"cause":"rain","outcome":"fog","strength":100},
    {"cause":"dew","outcome":"fog","strength":100},
    {"cause":"rain","outcome":"moss","strength":100},
    {"cause":"dew","outcome":"moss","strength":100},
    {"cause":"fog","outcome":"moss","strength":100},
    {"cause":"moss","outcome":"snails","strength":100}]}
  `

// Here snails come first, and nothing touches them. Rain does the same to moss.
pub const other_swamp = `
  {"variables":["snails","rain","fog","dew","moss"],"links":[
    {"cause":"snails","outcome":"moss","strength":-60},
    {"cause":"rain","outcome":"dew","strength":100},
    {"cause":"rain","outcome":"fog","strength":100},
    {"cause":"fog","outcome":"dew","strength":100},
    {"cause":"rain","outcome":"moss","strength":100},
    {"cause":"dew","outcome":"moss","strength":100},
    {"cause":"fog","outcome":"moss","strength":100}]}
  `
