# Notes

## Open questions
There are none.

## Rules that must always hold
1. A study counts as planned in advance only if its prediction was filed before its data existed.
2. No sample enters a pooled result twice.
3. Shelved studies have no effect on public standing until the final reveal.
4. Every failed replication, answered or not, weakens its claim and every claim that leans on it, in
   the final standings too.
5. Before the reveal, nobody sees the true effects or another's unpublished work, not even the
   instructor. Even after it, `/my-evidence` doesn't depend on a rival's unpublished work, and depends
   on the true effects only through data that the lab can already see. Asking for it changes nothing.
6. A lab never spends more than it has been granted, and pays once for each study.
7. The record is never rewritten. Data isn't redrawn, predictions and papers aren't changed, a game
   keeps the scoring that it was created with, and nothing in a game changes after its reveal.
8. Only an account that's in `INSTRUCTORS` at the time creates a game, and changing that list changes
   nothing in a game that exists.
9. Every name that signing up accepts can be enrolled by that name, under the roster's usual rules.
10. A claim has at most one defense, which is a study that its author ordered for that purpose. Once
    that has its data, it has exactly one defense paper, whatever it found. There's no moment, even
    after a crash, at which its lab can see the result and the class can't.
11. No game ends before its last day unless its instructor confirmed that.
12. A write that's retried under its key within 30 days, by the server's clock, happens once.

## Other rules that a user would notice
**Games and labs**
- An instructor can have 200 games, a game 100 labs, and a lab 20 running studies.
- Data is kept for good. Neither games nor accounts can be deleted.
- A malformed `POST /games` gets its 400 even from an unlisted account.
- An instructor can enroll an account without asking it, but can't play in their own game.
- One account plays each lab for good, even if it's the wrong one or its password is lost.
- Lab names in a game must differ by more than case. A full game refuses a used name as `name_taken`.
- A lab that's enrolled late gets the grants for the days that it missed.
- An older account with an `@` in its name logs in, keeps its games and labs, and can be listed. It
  can't be enrolled if an `@` comes after its first character. When a name with an `@` isn't found,
  the refusal says that the student needs to sign up under a name without one.

**Days and studies**
- Nothing can be ordered on day 0 or on the last day. The last day lasts until the reveal.
- Ending a day early gives the next one its full length. However long an outage is, one day passes.
  The next keeps its usual deadline if at least half of it is left, and otherwise starts afresh.
- An effect is rounded toward zero at each link, so a long, weak chain has no effect at all.
- A late prediction is kept and shown as late, and can't be replaced.
- A study can't be shelved while it's running, or once any of its outcomes is published.

**Papers and standing**
- A note is refused if its sample is already in the pool.
- A study that was run before a claim was made can still challenge it, and a claim can be defended
  before anyone has challenged it.
- A claim and its opposite can both stand. A published defense's result can be used again, to make
  the opposite claim or to challenge it.
- A lab may build on its own claims, and on shaken ones.
- Standings and reputations can be negative. Labs that tie are listed by name.
- No reply says whether a game's scoring answers late challenges.

**The report**
- It counts every unpublished result as shelved, even a published study's unreported outcomes.
- It leaves out a question that has no true effect and no data. It also leaves out a study that was
  still running at the reveal, which gets no refund.
- Just after a large game's reveal it takes a few seconds, and past 20 s it answers 503, to be asked
  for again.

**Idempotency keys**
- A retry of a `POST /games` that made a game gets the first reply, even if its sender is no longer listed.
- Another request under a used key gets 409 `key_reused`. If the server's memory was half full, a reply
  of over 2,000 bytes wasn't kept, and its retry gets 409 `already_done`.
- The 429 for too many keys comes before a game's own refusals. Its `retry-after` says a day, but
  there's only room for a new key once an old one lapses.
