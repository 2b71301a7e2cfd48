// The rules about a study: who orders it, its data, its prediction, its cost and its fate. A
// defense has these and those in defense_rules.stet.
part of state

inline fn keep_study_rules(before: State, after: State, edit tx: Tx) {
  State { games, studies, spending, .. } = after

  own_orders = studies.all_changes(before.studies, ((game_id, member_id, _), was, now) => {
    was is not none or (now?.lab == (game_id, member_id) and member_id == tx.user_id)
  })

  kept_own_orders = tx.keeps_rule("a lab orders only its own studies", own_orders)
  proved require kept_own_orders

  data_is_fixed = studies.all_changes(before.studies, ((game_id, _, _), was, now) => {
    day_ended = games.get(game_id)?.day != before.games.get(game_id)?.day
    match (was, now) {
      (none, some(new)) => new.samples is none
      (some(a), some(b)) => b.design == a.design
        and b.lab == a.lab
        and (b.samples == a.samples or (a.samples is none and day_ended))
      _ => false
    }
  })

  kept_data = tx.keeps_rule("a study's data is drawn once, overnight", data_is_fixed)
  proved require kept_data

  honest_plans = studies.all_changes(before.studies, ((_, member_id, _), was, now) => {
    data_exists = was?.samples is not none or now?.samples is not none
    now?.prediction == was?.prediction
      or (was?.prediction is none
        and member_id == tx.user_id
        and now?.prediction?.is_in_advance == not data_exists)
  })

  kept_plans =
    tx.keeps_rule("a prediction is final, and in advance only before the data", honest_plans)
  proved require kept_plans

  paid_once = studies.totals_match(
    before.studies,
    key: study => study.lab,
    amount: study => study.design.cost(),
    totals: spending,
    totals_before: before.spending,
    total: spent => spent,
  )
  kept_paid_once = tx.keeps_rule("a lab has spent just what its studies cost", paid_once)
  proved require kept_paid_once

  within_grant = spending.all_changes(before.spending, ((game_id, _), _, spent) => {
    games.get(game_id) is some(game) and (spent else 0) <= game.day * game.daily_grant
  })

  kept_within_grant = tx.keeps_rule("a lab spends no more than its grants", within_grant)
  proved require kept_within_grant

  own_choice = studies.all_changes(before.studies, ((_, member_id, _), was, now) => {
    may_decide = member_id == tx.user_id or (was?.defends is not none and now?.fate == :published)
    now?.fate == was?.fate or (may_decide and was?.fate != :published)
  })

  kept_own_choice =
    tx.keeps_rule("a study is published by its lab or as a defense, and that's final", own_choice)
  proved require kept_own_choice
}
