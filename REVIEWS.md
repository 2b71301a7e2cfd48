# Reviews

## 2027-01-07, of 88bd30d
**No bug found.**

### What was tried, on the built server
- **Rules.** 60 random seasons, of 75,600 moves with restarts among them, against a separate model.
  It agreed on which moves are refused, and on the budgets, standings, final reputations and shelved
  list. Each pool's size and effect matched the raw readings, at `/my-evidence` too.
- **P-values.** 880 samples with no true effect were within shuffling error of an exact count of every
  split, and 5.5% of them were significant.
- **The largest debate.** 100 labs, all 264 claims in long chains, all 26,136 challenges, 239 defenses
  and 72,047 samples. The last challenge took 50 ms, `/claims` 0.1 s and the report 0.2 s. All 100 labs
  asking for the report at once got it within 7.2 s, or 21 s on one core.
- **Callers.** A stranger, and a caller with no token, on the game's GETs. Odd and look-alike names,
  huge numbers, bad cursors, and one idempotency key shared by two labs. 20 copies at once of an order,
  a claim, a note, a defense and the start of a day.
- **Storage.** 15 kills among orders that were then retried, a kill just after the reveal, and an
  outage of two game days with a defense running. Nothing was lost or doubled. A second server on the
  same data is refused, and a linked data folder works. A data file that's cut near its end loses its
  last change with a warning in the log, and one that's cut in half or emptied is refused.

### For the owner to decide
Each of these was seen, and is allowed by README.md or NOTES.md, but could hurt a user.
1. **A wrong enrollment is for good.** A stranger signs up as `maria` before Maria does, and the
   instructor enrolls `maria`. The stranger keeps that lab and its name, and `/labs` doesn't show which
   account has it. Nor is there a route for a lost password. Should an instructor be able to move a lab?
2. **A listed name can be taken.** With `INSTRUCTORS=prof, Dean` and no such account yet, a stranger
   signed up as `dean` and created a game. Should the server warn of a listed name that has no account?
3. **A challenge on the last day can't be met with a new defense.** A rival challenged a true claim
   on the last day, with groups of 10, and it fell from 20 to 10. Its author had 1,020 credits, but
   her defense got 409 `last_day`. So waiting pays, and only a defense that was ordered beforehand
   helps. Should challenges close a day earlier?
4. **A rival can pick its one worst result, and still count as planned.** Bo ran 12 small, predicted
   studies of a true claim. His `/my-evidence` supported it, at p = 0.001. He challenged with one that
   missed, which cost the claim 10 points, and the reveal doesn't undo a challenge. Is that the lesson?
5. **A reveal gives no warning.** It's accepted on any day, even day 0, and can't be undone. A defense
   that was running lost its 220 credits and its chance to count. Should the instructor have to confirm
   a reveal while studies are running?
6. **One sample can score twice.** A claim whose only other data was its defense went from 10 to 20,
   and then to 30 in the last replication. A failure counts twice by the same rule. The latest ticket
   keeps this on purpose.
