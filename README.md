# Publish or Replicate

An HTTP service for a research game. Students play rival labs in an invented world with hidden
causes and effects. They spend grants on experiments, come back the next day to noisy results, and
publish them, shelve them or use them to challenge a rival. At the end, the instructor reveals how
what the field believed compares with the truth, and with all that was shelved.

## Running it
`stet build` writes the server to tmp/main. It listens on `HOST` and `PORT` (127.0.0.1:8080), and
keeps its data in the folder `DATA` (data/). Set `HOSTS` to its public names, if it has any.

Anyone who can reach it can sign up, but only the accounts in `INSTRUCTORS` can create games. That's
a list of names, separated by commas, which is read at the start. Case, spaces around a name and
empty items are ignored, and a name with a comma can't be listed. If it's unset or empty, nobody can
create a game. The list decides nothing else: whoever created a game runs it, listed or not.

**A listed name belongs to whoever signs up with it first,** so list your instructors after they have
signed up, and then restart the server.

Days end by the server's clock, and a deadline is never moved. So if a wrong clock leaves a deadline
far off, the instructor can end that day by hand, with `POST /days`. Idempotency keys lapse by that
clock too, so one that runs fast shortens their 30 days.

With a new server running as `INSTRUCTORS=prof tmp/main`, this plays a very short game:

```sh
call() { curl -s -w '\n' -H "Authorization: Bearer $1" "127.0.0.1:8080$2" ${3:+--json "$3"}; }
field() { sed "s/.*\"$1\":\"\([^\"]*\)\".*/\1/"; }
join() { curl -s 127.0.0.1:8080/join -d "name=$1&password=a+long+password" | field token; }
prof=$(join prof); ann=$(join ann); bo=$(join bo)

game=/games/$(call $prof /games '{"title": "Methods 501", "world": {"variables": ["rain", "moss"],
  "links": [{"cause": "rain", "outcome": "moss", "strength": 80}]}}' | field id)
call $prof $game/labs '{"student": "ann", "name": "Ann Lab"}'
call $prof $game/labs '{"student": "bo", "name": "Bo Lab"}'
call $prof $game/days '{"day": 1}'

call $ann $game/studies '{"cause": "rain", "outcomes": ["moss"], "group_size": 80,
  "prediction": {"outcome": "moss", "expects": "raises"}}'
call $bo $game/studies '{"cause": "rain", "outcomes": ["moss"], "group_size": 100}'
call $prof $game/days '{"day": 2}'    # or wait until tomorrow

call $ann $game/claims '{"study": 1, "outcome": "moss"}'
call $bo $game/claims/1/challenges '{"study": 1}'
call $prof $game/reveal '{"early": true}'    # since this is only day 2 of 14
call $prof $game/report
```

## How to play
**Studies.** A study raises one variable for a treated group, and measures any others in that group
and a control group. Groups have 10 to 500 subjects. It costs 20 credits, plus one for each reading.
Each lab gets a grant every day, and keeps what it doesn't spend. Noise has a standard deviation of
100, so an effect of 50 is a Cohen's d of 0.5. Effects carry along chains of links.

**Predictions.** A study can have one prediction, that one outcome `raises`, `lowers` or has
`no_effect`. A paper on that outcome is *planned* if the prediction was filed before the day ended,
which is when the data is drawn. A claim also has to go in the predicted direction.

**Tests.** Each result has a two-sided p-value from 999 shuffles, and is significant at 0.05 or
less. Every published *sample*, which is one outcome of one study, joins the pool for its cause and
outcome. A pool is tested by shuffling within each sample, and its finding is what the field believes.

**Your own evidence.** Before you pay for a large study or a defense, `GET /my-evidence` shows what
all the evidence within your reach says. Its `evidence` has an entry for each `cause` and `outcome`
on which your lab has a result, ordered as in `/evidence`, and has no pages. Every outcome of every
finished study counts, whether it's undecided, shelved or published. A running study adds nothing.
- `studies` has the numbers of your studies with a result on that question, lowest first.
- `own` is the pool of those results.
- `published` is the field's pool as `/evidence` shows it, or null if there's none.
- `combined` is the two together, with each sample once. It's the pool that the field would see if
  you published all of those results now.

Each pool has the usual `samples`, `group_size`, `effect`, `p` and `finding`. Asking is free, changes
nothing, and can't get you a luckier p-value. It works on every day and after the reveal, and never
includes a rival's unpublished results. A claim, challenge or defense still rests on one study.

**Papers.** One result can be used in several of these, even after it's been shelved.
- A *claim* needs a significant result, and goes to the first lab to make it. It may build on up to
  three earlier claims about other questions that share a variable with it.
- A *challenge* tests a rival's claim with a study that's at least as large, once for each lab. The
  claim holds if the result is significant in its direction, and otherwise fails.
- A *note* just adds a result to the pool, and earns nothing.

**Defenses.** Small replications can sink a true claim by bad luck. So a claim's author may *defend*
it once, with a new study that's promised to the journal before its data exists.
- You choose only the size of its groups, which must be at least the claim's. It studies the claim's
  question and predicts its direction, with the cost and limits of any study. It's secret as it runs.
- When the day ends, it's published and pooled whatever it found, and you can't take it back. One
  night's defenses are numbered in the order of their claims. One that's still running at the reveal
  gets no data, paper or refund.
- It's a planned replication, which holds or fails as a challenge does, but earns no challenger's points.
- If it holds, it *answers* each failed challenge to the claim, earlier or later, whose groups are at
  most half the size of its own. So groups of 20 answer a challenge with groups of 10, and 19 don't.
  An answered challenge costs less. It's still a failure, counts in `shaken_by`, stays in the pool
  and earns its challenger the same.

A defense's study and paper have `defends`, which is the claim's number, and the paper's `kind` is
`defense`. A claim's `replications` lists its challenges and its defense in the papers' order. Each
has its `lab` and `group_size`, and says whether it `held`, was `planned`, is a `defense` and is `answered`.

| A claim's standing | Points | If that paper was planned |
|-|-:|-:|
| Making it | 10 | 20 |
| Each claim that it builds on | 4 | 4 |
| Each replication of it that holds | 5 | 10 |
| Each that fails | -5 | -10 |
| Each failed replication of a claim that it leans on, through any chain | -2 | -4 |
| Each answered challenge, in place of either of the last two | -1 | -2 |

A lab's reputation is the sum of its claims' standings, plus 1 for each challenge (2 if planned).

**The reveal** ends the game. It can't be undone, and any running studies get no data. So before the
last day it needs the body `{"early": true}`, or else gets 409 `not_last_day` and changes nothing. On
the last day it needs no confirmation. An empty body, or `{}`, means that `early` is false.

**The last replication.** At the reveal, each claim faces one more, planned replication: the pool of
every other sample on its question, published or shelved, if that's at least as large as the original.
That pool includes its defense. The lab with the highest final reputation wins. Beside each claimed
effect, the report has `defense_held` and `defense_effect`, from a study that couldn't be shelved.
Both are null if no defense was published.

**Late challenges.** A challenge is *late* if it was published on the game day of the reveal, or on
the day before. A last replication that holds answers each failed late challenge to its claim whose
groups are at most half its pooled `group_size`. That challenge then costs what any answered one does,
for its claim and each that leans on it. This changes only the report's `final_standing`,
`final_reputation` and order of labs, and not `/claims` or `/standings`. Only a defense answers any
other challenge, and nothing answers a failed defense. A game that was created before the server had
this rule keeps its scoring, in which only a defense answers a challenge.

## Routes
Bodies are JSON. `POST /join` and `POST /login` take a `name` and a `password`, and return a bearer
`token`. It lasts 30 days, or until `POST /logout`, so log in again during a longer game. A refusal has
an `error` code and a `message`. If a list has a `next`, pass it as `?from=`.

Send an `idempotency-key` header to make a write safe to retry. The same request under the same key
then gets the first reply, and isn't done again. A key belongs to your account, and lasts 30 days from
its first use, across restarts and logins. After that it counts as new. A refused write doesn't use
up its key. Signing up, logging in and logging out ignore keys.

An account may have at most 5,000 keys in those 30 days. Past that, a write under a new key gets 429
`too_many` and changes nothing. Its retries, its writes without a key and other accounts still work.

A new account's name can't have an `@` in it, since the server can't tell whose email address is
whose. `POST /join` refuses one with 400 `bad_name`.

`GET /games` lists your games. `POST /games` creates one, or answers 403 `not_instructor` if you
aren't in `INSTRUCTORS`. A game takes a `title`, and optionally
`days` (14, up to 60), `day_minutes` (1440), `daily_grant` (300, from 50 to 500), and either a
`variable_count` (8, up to 12) for an invented world, or a `world` of your own as above, with each
cause listed before its outcomes. The other routes are under `/games/ID`:

| Who | Route | What it does |
|-|-|-|
| Instructor | `POST /labs` `{student, name}` | Enrolls an account as a lab |
| | `POST /days` `{day}` | Starts day 1, or a later day early. Otherwise days pass by themselves |
| | `POST /reveal` `{early?}` | Ends the game. Before the last day, `early` has to be true |
| A lab | `GET /budget` | Its grants and spending |
| | `POST /studies` `{cause, outcomes, group_size, prediction?}` | Orders a study |
| | `GET /studies`, `/studies/N`, `/studies/N/data` | Its own studies, results and raw readings |
| | `GET /my-evidence` | Its results, pooled alone and with the published ones |
| | `POST /studies/N/prediction` `{outcome, expects}` | Files a prediction |
| | `POST /studies/N/shelve` | Shelves a study |
| | `POST /claims` `{study, outcome, builds_on?}` | Makes a claim |
| | `POST /claims/N/challenges` `{study}` | Challenges one |
| | `POST /claims/N/defense` `{group_size}` | Orders a defense of its own claim, and returns that study |
| | `POST /notes` `{study, outcome}` | Publishes a note |
| Both | `GET /games/ID` itself, `/labs` | The day and the variables, and the roster |
| | `GET /papers`, `/evidence` | All that's published, and its pooled results |
| | `GET /claims`, `/claims/N`, `/standings` | Claims, what they lean on, and the ranking |
| | `GET /report`, `/report/shelved` | After the reveal: the report, and each shelved result |

A defense is refused with 404 if N isn't a claim, then 403 `not_author`, 409 `already_defended` or
409 `too_small`, and then as any study is. A refusal costs nothing, and doesn't use up the defense.

A reveal is refused with 400 if its body isn't JSON, has another field, or has an `early` that isn't
true or false. Then come 404, 403 `not_instructor`, 409 `game_over` and 409 `not_last_day`.

## What's proved, and what's tested
The rules below are proved, apart from what each calls only tested. They all have these limits:
- The proofs take the store's library on trust.
- A rule about stored data is proved of every change that a route or job can make. It says nothing
  of data that was saved before the rule existed. The server also checks these rules (src/state.stet)
  on every change, except for the one about shuffles, which would be too slow.
- The proofs cover what's stored and how it's added up. It's only tested that a fair request is
  accepted, that a route saves what was asked for, and that its reply shows the right numbers.

The rules:
- **New games.** A game's instructor is the account that created it. Code outside the state's module
  can't add a game without permission from src/access.stet. That only the accounts in `INSTRUCTORS`
  get permission, and that the module has no other way to add a game, is only tested.
- **Planning.** A prediction is marked as in advance exactly when it was filed before the study had
  data. A paper is marked as planned exactly when its outcome had such a prediction, which for a claim
  has to be in the claim's direction. That the data can't be foreseen is only tested.
- **Papers.** A paper's size, effect, p-value and finding are those of the sample that it reports,
  which comes from its author's own study. A finding is `raises` or `lowers` exactly when p is 0.05 or
  less. Working out the difference between a sample's groups, and shuffling fairly, is only tested.
- **Pooling.** A pool counts each of its samples once, in its size, its effect and its shuffles. The
  published pool has every paper's sample and no other, so it has none of a published study's
  unreported outcomes. The shelved pool is empty until the reveal, and has no published sample. The
  report's combined pool is the two together, and a claim's last replication is that without the
  claim's own sample. That every unpublished sample reaches the report is only tested.
- **A lab's own evidence.** It covers exactly the questions on which the lab has a result, and lists
  the studies with those results, lowest first. `own` counts each of their samples once, and `combined`
  is the published pool plus those that aren't in it yet. That the route starts from the right studies
  and pools, and the entries' order, is only tested. The compiler checks that asking saves nothing.
- **Claims and challenges.** A claim is significant. It leans on the claims that it builds on, on all
  that they lean on, and on no others. A challenge is to a rival's claim, on the same question, at
  least as large, and its lab's only one to that claim. That a claim goes to the first lab, and builds
  only on related claims, is only tested.
- **Defenses.** A claim has at most one. It's a study that the claim's author ordered as a defense, of
  that question alone, at least as large, with the claim's direction predicted in advance. Its data and
  its one defense paper are saved together, and no other study gets such a paper. Which refusal an
  unfair defense gets, and the paper's number and day, is only tested.
- **Weakening.** Each challenge or defense counts as one replication of the claim that it names, and
  holds exactly when it has that claim's finding. In the public standings, a challenge is answered
  exactly when it failed and a defense of that claim held with groups at least twice as large. Every
  failed replication, answered or not, lowers the standing of its claim, of each claim that leans on it,
  and of no other. One that holds lowers none. The number of points, and reputations, are only tested.
- **Final standings.** They add an answer to exactly the failed late challenges whose claim's last
  replication held with groups at least twice as large, and add none in a game with the older scoring.
  Every failed challenge, defense or last replication still lowers the final standing of its claim, and
  of each that leans on it. A game's scoring never changes. Which scoring a new or a stored game has,
  and that the report adds up the right replications, is only tested.
- **Shelving.** Standings, and all else that the whole class can read before the reveal, come from the
  public record alone: the game's settings and day, its roster, its papers and their pools. Neither
  those replies nor their refusals draw on the stored studies, spending, shelved pool or true effects.
  The report is always refused until the reveal. Ordering, predicting, drawing data and shelving add
  nothing to the public record, except that a defense is published as soon as it has its data.
- **A lab's secrets.** What a lab reads of its own work depends on the truth only through its data,
  and at `/my-evidence` through the published pools too. Its budget, each of its studies and its
  `/my-evidence` don't depend on a rival's unpublished work, even after the reveal.
- **Money.** A lab's spending is the sum of its studies' costs, and is never over its grants. What a
  study costs is only tested.
- **Days.** Only the instructor ends a day before its deadline. A deadline is at least half a game day
  away when it's set, and is never moved. That a day has one, and ends when it comes, is only tested.
- **Early reveals.** Before a game's last day, the code that ends it refuses and changes nothing, unless
  it's told of a confirmation. That only `{"early": true}` counts as one, and that the state's module
  has no other way to end a game, is only tested.
- **The record.** Data is drawn at most once, as a day ends. Worlds, predictions and papers never
  change. Only the instructor reveals a game, and no study, paper or published pool changes after that.
  That each study does get its data, as it was ordered and from the true effects, is only tested.

The proofs about shelving and secrets cover the GETs that src/secrecy.stet lists, and say nothing of
timing. They trust each route to pass on the real caller and do nothing more. These are only tested:
- That the public record itself gives no secret away. For example, the order of a game's variables
  mustn't show which are causes, and a paper mustn't show its study's private number.
- That a lab's *list* of studies shows nothing of a rival's, and that replies to writes give nothing away.
- That nobody outside a game can read it.

The rest is only tested:
- The p-values, against exact ones and textbook error rates.
- Random seasons, against a plain model of the pools, each lab's own evidence, the points, the last
  replications, the final standings and the winner. Where a pool is close to p = 0.05, the model
  accepts either finding.
- Random challenges, of any day and size, against what each should cost in the final standings.
- That games from before the rule on late challenges keep their scoring. test/older_games.stet opens
  data that such a build wrote.
- That each kind of write happens once if it's retried within 30 days, and the limit of 5,000 keys.
- Three pairs of games, which differ only in a shelved study, an unreported outcome or the true
  effects. A rival and the instructor try every route but the reveal, and have to get the same replies.
  A fourth pair differs in a running defense, and there they try every route but ending the day.
- That changing `INSTRUCTORS` changes nothing in a game that exists.
- That every name which signing up accepts can be enrolled.
- Races, crashes and disk failures, in simulation.
- The largest game, which test/run.stet plays on the built server. All 100 of its labs ask for their
  evidence at once.
- The night when all 264 possible claims are defended, which holds up other writes for about a second.
  test/defenses.stet ends it early. slow/defenses_by_clock.stet waits for the clock, and is run by hand.
