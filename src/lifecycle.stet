// A game's life: it's created, its days end one by one, and it's revealed.
part of state

// Other modules can't edit `games`, so this is their only way to add one.
pub fn State.add_game(edit self, creator: Creator, id: Str, take game: Game, take world: World) {
  proved require game.instructor == creator.member_id

  @games.insert(id, game)
  @worlds.insert(id, world)
}

pub fn State.end_day(edit self, tx: Tx, id: Str) {
  var game = @games.get(id) else panic("a game is never removed")
  game.start_next_day(tx.now)
  @games.put(id, game)
  defenses = @run_studies(id, Random.bytes(32))
  @publish_defenses(id, game.day, defenses)
}

// A study that's still running never gets its data.
pub fn State.end_game(edit self, tx: Tx, id: Str, is_confirmed: Bool) {
  // Without confirmation, a class loses none of its days.
  claim if not is_confirmed and (old @games).get(id) is some(was) and was.day < was.days {
    fails and identical(self, old self)
  }

  game = @games.get(id) else panic("a game is never removed")
  if game.day < game.days and not is_confirmed {
    fail error.conflict(
      "a reveal can't be undone, and any running studies get no data. To end the game before its last day, send \{\"early\": true}",
      code: "not_last_day",
    )
  }

  @games.put(id, Game { ..game, is_revealed: true, day_ends_at: none })
  for lab in @labs.all().under(id).keys() { @drawers_to_open.put(lab, tx.now) }
}
