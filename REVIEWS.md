# Reviews
The owner has settled all nine questions below. Numbers 3, 5, 7 and 8 led to the rules in README.md on
late challenges, early reveals and idempotency keys. Numbers 1, 2, 4, 6 and 9 stay as they are.

## 2027-01-07, of 88bd30d
**No bug found.**

### What was tried, on the built server
- **Rules.** 60 random seasons, of 75,600 moves with restarts among them, against a separate model.
  It agreed on which moves are refused, and on the budgets, standings, final reputations and shelved
  list. Each pool's size and effect matched the raw readings, at `/my-evidence` too.
- **P-values.** 880 samples with no true effect were within shuffling error of an exact count of every
  split, and 5.5% of them were significant.
- **The largest debate.** 100 labs, all 264 claims in long chains, all 26,136 challenges, 239 defenses
  and 72,047 samples. The last challenge took 50 ms, `/claims` 0.1 s and the report 0.2 s. All 100 labs
  asking for the report at once got it within 7.2 s, or 21 s on one core.
- **Callers.** A stranger, and a caller with no token, on the game's GETs. Odd and look-alike names,
  huge numbers, bad cursors, and one idempotency key shared by two labs. 20 copies at once of an order,
  a claim, a note, a defense and the start of a day.
- **Storage.** 15 kills among orders that were then retried, a kill just after the reveal, and an
  outage of two game days with a defense running. Nothing was lost or doubled. A second server on the
  same data is refused, and a linked data folder works. A data file that's cut near its end loses its
  last change with a warning in the log, and one that's cut in half or emptied is refused.

### For the owner to decide
Each of these was seen, and is allowed by README.md or NOTES.md, but could hurt a user.
1. **A wrong enrollment is for good.** A stranger signs up as `maria` before Maria does, and the
   instructor enrolls `maria`. The stranger keeps that lab and its name, and `/labs` doesn't show which
   account has it. Nor is there a route for a lost password. Should an instructor be able to move a lab?
2. **A listed name can be taken.** With `INSTRUCTORS=prof, Dean` and no such account yet, a stranger
   signed up as `dean` and created a game. Should the server warn of a listed name that has no account?
3. **A challenge on the last day can't be met with a new defense.** A rival challenged a true claim
   on the last day, with groups of 10, and it fell from 20 to 10. Its author had 1,020 credits, but
   her defense got 409 `last_day`. So waiting pays, and only a defense that was ordered beforehand
   helps. Should challenges close a day earlier?
4. **A rival can pick its one worst result, and still count as planned.** Bo ran 12 small, predicted
   studies of a true claim. His `/my-evidence` supported it, at p = 0.001. He challenged with one that
   missed, which cost the claim 10 points, and the reveal doesn't undo a challenge. Is that the lesson?
5. **A reveal gives no warning.** It's accepted on any day, even day 0, and can't be undone. A defense
   that was running lost its 220 credits and its chance to count. Should the instructor have to confirm
   a reveal while studies are running?
6. **One sample can score twice.** A claim whose only other data was its defense went from 10 to 20,
   and then to 30 in the last replication. A failure counts twice by the same rule. The latest ticket
   keeps this on purpose.

## 2027-01-07, of 3c7b6cd
**No bug found.** This review looked where the one above didn't.

### What was tried, on the built server unless it says otherwise
- **Older data.** Open and revealed games from four older builds (cd6e701, 512b8d9, 9d9e6cc and
  57b3bf6), opened by today's directly and by each in turn. The old replies and stored retries were
  unchanged, and play went on, with defenses. Older accounts with an `@` behave as NOTES.md says.
  A build from before defenses refuses data that has one, and leaves it intact.
- **`/my-evidence` in those games.** Once a lab had published everything, `/evidence` matched what its
  `combined` had been, in its order and its `p`, with variables such as `a`, `a0`, `a_` and `1`.
- **The truth.** 40 written worlds against a separate model, with up to all 66 links and effects of up
  to 102,400. The report's effects and verdicts matched, and 5,280 samples had the right mean and noise.
  In 200 invented worlds, a cause came first in the alphabet 51% of the time, so the order is no hint.
- **The real clock.** 60 games' deadlines at once, raced by 1,440 predictions and 60 early ends. No day
  was skipped, and no prediction counted once its data existed.
- **Several classes.** Five of the largest games ended a night at once, within 0.8 s. Four reveals at
  once had their reports within 12 s. One lab's 600 connections didn't slow another class's orders.
- **Storage.** With the disk refusing writes across a deadline, writes got 507 and the day waited. It
  then ended once, with its defense published. A data folder that's swapped while in use is noticed,
  and writes get 503, though one order just after the swap was still saved in the old folder.
- **Leaks and input.** Account ids and headers give no count of a rival's work. Also full-width `@`s,
  names in other scripts, repeated and unknown JSON fields, logging out, and README.md's example.
- **Fishing.** In 10 games, a lab that claimed every fluke never beat one with a single planned, true claim.

### For the owner to decide
These come after the six above. Each was seen, 7 and 9 on a simulated clock.

7. **A retry is only safe for a day.** README.md says that an `idempotency-key` makes a write safe to
   retry, and gives no limit. Ann's order for 420 credits, sent again under its key after 23 hours, got
   the first reply. After 25 hours it ordered a second study, and she had spent 840. Players come back
   the next day, or the next week. Should keys last longer, or README.md give the limit?
8. **One student can use up a small server's memory, for free.** A lab shelved one study 100,000 times
   in 48 s, each under a new key, before it got 429. The server grew from 22 MB to 194 MB, and a restart
   didn't free that. With `STET_MEMORY=128M`, the lab got 507 after 43,000. Other classes played on, but
   got 507 too once they had added about 5 MB. Should a lab have fewer keys? Keeping them longer, as
   in 7, would make this worse.
9. **A clock that's briefly wrong stalls a game.** The machine's clock ran 20 days fast for a minute.
   The day ended at once, and the next one's deadline was then 21 days away, since a deadline is never
   moved. The instructor can end that day by hand, but isn't warned. Is that enough?
