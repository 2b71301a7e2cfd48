# Notes

## Open questions
SPEC.md is a short brief, so these were decided without the owner.
- **Who is an instructor?** Anyone can sign up, and whoever creates a game is its instructor. A
  server that's open to the internet would want a list of instructors.
- **May the instructor look early?** No. The true effects and the shelved studies are sealed from
  everyone until the reveal, and then the whole class can read the report.
- **What is a failed replication?** A rival's study, at least as large as the original, that isn't
  significant in the claim's direction. So a true claim can fail by bad luck, as in real life.
- **Is an unpublished study that was never shelved a shelved one?** Yes, for the report. A lab
  can't keep a result out of the reveal by doing nothing with it.
- **How long is data kept?** For good. Neither games nor accounts can be deleted.

## Rules that must always hold
1. A study counts as planned in advance only if its prediction was filed before its data existed.
2. No sample enters a pooled result twice.
3. Shelved studies have no effect on public standing until the final reveal.
4. A failed replication weakens the claim, and every claim that was built on it.
5. Nobody sees the true effects, or a rival's unpublished work, before the reveal.
6. A lab never spends more than it has been granted, and pays once for each study.
7. The record is never rewritten: data isn't redrawn, predictions and papers aren't changed, and
   nothing in a game changes after its reveal.
