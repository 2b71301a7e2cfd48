// The rules about a game's settings, its days, its reveal, its roster and its world.
part of state

inline fn keep_game_rules(before: State, after: State, edit tx: Tx) {
  State { games, labs, papers, published, worlds, studies, .. } = after

  settings_are_fixed = games.all_changes(before.games, (_, was, now) => match (was, now) {
    (none, some(new)) => new.instructor == tx.user_id
    (some(a), some(b)) => b
      == Game { ..a, day: b.day, day_ends_at: b.day_ends_at, is_revealed: b.is_revealed }
    _ => false
  })

  kept_settings = tx.keeps_rule("a game keeps its instructor and its settings", settings_are_fixed)
  proved require kept_settings

  days_in_order = games.all_changes(before.games, (_, was, now) => match (was, now) {
    (some(a), some(b)) => b.day == a.day or (b.day == a.day + 1 and may_end_day(a, tx))
    _ => true
  })

  kept_days = tx.keeps_rule("a day ends on time, or when the instructor says", days_in_order)
  proved require kept_days

  time_to_play = games.all_changes(before.games, (_, was, now) => {
    game = now else return true
    due = game.day_ends_at else return true
    if was?.day == game.day { return was?.day_ends_at == due }
    due >= tx.now + Duration.from_seconds(30 * game.day_minutes)
  })

  kept_deadlines =
    tx.keeps_rule("a deadline leaves at least half a day, and is never moved", time_to_play)
  proved require kept_deadlines

  instructor_reveals = games.all_changes(before.games, (_, was, now) => {
    now?.is_revealed != true or was?.instructor == tx.user_id
  })

  kept_reveal = tx.keeps_rule("only the instructor reveals a game", instructor_reveals)
  proved require kept_reveal

  is_frozen = games.all_changes(before.games, (id, _, _) => not before.is_over(id))
    and labs.all_changes(before.labs, (key, _, _) => not before.is_over(key.0))
    and studies.all_changes(before.studies, (key, _, _) => not before.is_over(key.0))
    and papers.all_changes(before.papers, (key, _, _) => not before.is_over(key.0))
    and published.totals.all_changes(
      before.published.totals,
      (key, _, _) => not before.is_over(key.0),
    )
  kept_frozen = tx.keeps_rule("nothing changes after the reveal", is_frozen)
  proved require kept_frozen

  only_enrolled = labs.all_changes(before.labs, ((game_id, member_id), was, _) => {
    was is none and games.get(game_id)?.instructor == tx.user_id and member_id != tx.user_id
  })

  kept_roster = tx.keeps_rule("only the instructor adds a lab, and can't play one", only_enrolled)
  proved require kept_roster

  truth_is_fixed = worlds.all_old_rows(before.worlds, _ => false)
  kept_truth = tx.keeps_rule("a world never changes", truth_is_fixed)
  proved require kept_truth
}

fn may_end_day(game: Game, tx: Tx) -> Bool {
  tx.user_id == game.instructor or (game.day_ends_at is some(due) and due <= tx.now)
}
