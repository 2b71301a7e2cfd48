# Notes

## Open questions
- Should a key outlast a wrong clock? Its 30 days go by the server's clock, as deadlines do. So a
  clock that briefly runs 20 days fast can make keys over 10 days old lapse, and a retry pay twice.

## Rules that must always hold
1. A study counts as planned in advance only if its prediction was filed before its data existed.
2. No sample enters a pooled result twice.
3. Shelved studies have no effect on public standing until the final reveal.
4. Every failed replication, answered or not, weakens its claim and every claim that leans on it, in
   the final standings too.
5. Nobody sees the true effects, or a rival's unpublished work, before the reveal.
6. A lab never spends more than it has been granted, and pays once for each study.
7. The record is never rewritten: data isn't redrawn, predictions and papers aren't changed, and
   nothing in a game changes after its reveal.
8. No game is created by an account that isn't in `INSTRUCTORS` at that time.
9. Changing that list changes nothing in a game that already exists.
10. Every name that signing up accepts can be enrolled by that name, under the roster's usual rules.
11. A defense that has its data has exactly one defense paper, whatever it found. There's no moment,
    even after a crash, at which its lab can see the result and the class can't.
12. A claim has at most one defense, by its own author, from a study ordered for that purpose.
13. Asking for `/my-evidence` changes nothing: no study's status, budget, pool or standing.
14. What a lab reads at `/my-evidence` doesn't depend on a rival's unpublished work, even after the
    reveal, and depends on the true effects only through data that the lab can already see.
15. No game ends before its last day unless its instructor confirmed that.
16. A game keeps the scoring that it began with.
17. A write that's retried under its key within 30 days happens once.

## Other rules that a user would notice
- Being listed gives no right in anyone else's game, and a listed account can play a lab in one.
- A malformed `POST /games` gets its 400 even from an unlisted account. A retry of one that made a
  game, under the same idempotency key, gets the first reply even if its sender is no longer listed.
- An instructor can enroll an account by its name, without asking, but can't play in their own game.
- An older account with an `@` in its name logs in, keeps its games and labs, and can be listed. It
  can't be enrolled if an `@` comes after its first character. When a name with an `@` isn't found,
  the refusal says that the student needs to sign up under a name without one.
- One student plays each lab, and can't be removed. Lab names in a game must differ by more than case.
- A lab stays with the account that was enrolled, even if that's the wrong one or its password is lost.
- A lab that's enrolled late gets the grants for the days that it missed.
- Nothing can be ordered on day 0 or on the last day. The last day lasts until the reveal.
- Ending a day early gives the next one its full length. However long an outage is, one day passes.
  The next keeps its usual deadline if at least half of it is left, and otherwise starts afresh.
- An effect is rounded toward zero at each link, so a long, weak chain has no effect at all.
- A late prediction is kept and shown as late, but doesn't count. It can't be replaced either.
- A study can't be shelved while it's running, or once any of its outcomes is published.
- A note is refused if its sample is already in the pool.
- At `/my-evidence`, a result that the lab has published is in both `own` and `published`, and counts
  once in `combined`. Its study's unreported outcomes are in `own` and `combined` alone.
- A study that was run before a claim was made can still challenge it.
- A failed replication is a challenge or a defense, at least as large as the original, that isn't
  significant in the claim's direction. So a true claim can fail by bad luck.
- A claim can be defended before anyone has challenged it.
- A published defense's result can be used again, to make the opposite claim or to challenge it.
- Only a challenge is ever answered, and never a defense or the last replication.
- The last replication is weighted as planned, and pools all the other samples once each, including
  published ones. So one failed, unplanned challenge can cost a claim 5 points and then 10 more.
  A defense alone is enough data for one, so it can gain or lose its claim 10 points twice.
- A late challenge's own sample counts toward the size of the last replication that answers it.
- A game's scoring is fixed when it's created, even if it's still on day 0. No reply says which it has.
- A claim and its opposite can both stand. A lab may build on its own claims, and on shaken ones.
- Standings and reputations can be negative. Labs that tie are listed by name.
- Even the instructor can't see the true effects or the shelved studies before the reveal.
- The report counts every unpublished study as shelved, and a published one's unreported outcomes too.
- A study that's still running at the reveal gets no data and no refund, and isn't in the report.
- After the reveal, `/claims` and `/standings` stay as they were. Final standings are in the report.
- The report leaves out a question that has no true effect and no data. Just after a large game's
  reveal it takes a few seconds, and past 20 s it answers 503, to be asked for again.
- Another request under a used key gets 409 `key_reused`. If the server's memory was half full, a reply
  of over 2,000 bytes wasn't kept, and its retry gets 409 `already_done`.
- The 429 for too many keys comes before a game's own refusals. Its `retry-after` says a day, but
  there's only room for a new key once an old one lapses.
- Data is kept for good. Neither games nor accounts can be deleted.
- Quotas: 200 games for each instructor, 100 labs in a game, and 20 running studies for each lab.
