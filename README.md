# Publish or Replicate

This is an HTTP service for a research game, which teaches a class why published findings can be wrong.
Students play rival labs in an invented world with hidden causes and effects. They spend grants on
experiments, come back the next day to noisy results, and publish them, shelve them or use them to
challenge a rival. At the end, the instructor reveals how what the field believed compares with the
truth, and with all that was shelved.

To change the program, start with AGENTS.md, which has a map of the source. NOTES.md has the smaller rules.

## A first game
Build the server, and start it with `prof` as its instructor:

```sh
stet build
INSTRUCTORS=prof tmp/main
```

Then paste this into another terminal. It plays a very short game, in which Ann claims that rain
raises moss, and Bo tests her claim. It needs a new server, since it signs up three accounts.

```sh
call() { curl -s -w '\n' -H "Authorization: Bearer $1" "127.0.0.1:8080$2" ${3:+--json "$3"}; }
field() { sed "s/.*\"$1\":\"\([^\"]*\)\".*/\1/"; }
join() { curl -s 127.0.0.1:8080/join -d "name=$1&password=a+long+password" | field token; }
prof=$(join prof); ann=$(join ann); bo=$(join bo)

# The instructor makes a game, enrolls two labs and starts day 1.
game=/games/$(call $prof /games '{"title": "Methods 501", "world": {"variables": ["rain", "moss"],
  "links": [{"cause": "rain", "outcome": "moss", "strength": 100}]}}' | field id)
call $prof $game/labs '{"student": "ann", "name": "Ann Lab"}'
call $prof $game/labs '{"student": "bo", "name": "Bo Lab"}'
call $prof $game/days '{"day": 1}'

# Each lab orders a study, and Ann predicts her result. The instructor ends the day early.
call $ann $game/studies '{"cause": "rain", "outcomes": ["moss"], "group_size": 80,
  "prediction": {"outcome": "moss", "expects": "raises"}}'
call $bo $game/studies '{"cause": "rain", "outcomes": ["moss"], "group_size": 100}'
call $prof $game/days '{"day": 2}'

# Ann makes her claim, and Bo challenges it. The instructor ends the game on day 2 of 14.
call $ann $game/claims '{"study": 1, "outcome": "moss"}'
call $bo $game/claims/1/challenges '{"study": 1}'
call $prof $game/reveal '{"early": true}'
call $prof $game/report
```

The last line prints the report, which has five parts. The measured effects differ on each run.

| Part | What it shows | In this game |
|-|-|-|
| `summary` | How many samples were published or shelved, and how many questions the field got right | Two samples were published, and none was shelved. |
| `links` | The hidden world | Rain raises moss by 100. |
| `questions` | Each true effect, beside the published, shelved and combined evidence, with a verdict on what the field believed | The field measured about 100, and its verdict is `right`. |
| `claims` | Whether each claim was true, and its standing before and after the reveal | Ann's claim is true. It stood at 25, which is 20 for a planned claim and 5 for a challenge that held. Its last replication adds 10, so it ends at 35. |
| `labs` | Each lab's record, with the winner first | Ann Lab wins with 35. Bo Lab has 1, for its challenge. |

## How to play
**Studies.** A study raises one variable for a treated group, and measures any others in that group
and a control group. Groups have 10 to 500 subjects. It costs 20 credits, plus one for each reading.
Each lab gets a grant every day, and keeps what it doesn't spend. Noise has a standard deviation of
100, so an effect of 50 is a Cohen's d of 0.5. Effects carry along chains of links.

**Predictions.** A study can have one prediction, that one outcome `raises`, `lowers` or has
`no_effect`. A paper on that outcome is *planned* if the prediction was filed before the day ended,
which is when the data is drawn. A claim also has to go in the predicted direction.

**Tests.** Each result has a two-sided p-value from 999 shuffles, and is significant at 0.05 or
less. Every published *sample*, which is one outcome of one study, joins the pool for its cause and
outcome. A pool is tested by shuffling within each sample, and its finding is what the field believes.

**Papers.** There are three kinds that a lab can publish. One result can be used in several of them,
even after it's been shelved.
- A *claim* needs a significant result, and goes to the first lab to make it. It may build on up to
  three earlier claims about other questions that share a variable with it. It then *leans on* those,
  and on all that they lean on.
- A *challenge* tests a rival's claim with a study that's at least as large, once for each lab.
- A *note* just adds a result to the pool, and earns nothing.

**Defenses.** Small challenges can sink a true claim by bad luck. So a claim's author may *defend* it
once, with a new study that's promised to the journal before its data exists. The author chooses only
the size of its groups, which must be at least the claim's. It studies the claim's question and predicts
its direction, with the cost and limits of any study, and it's secret as it runs. When the day ends,
it's published and pooled whatever it found. One night's defenses are numbered in the order of their claims.

**The reveal.** This ends the game. It can't be undone, and a study that's still running gets no data
or paper. Each claim then faces a *last replication*, which is the pool of every other sample on its
question, if that's at least as large as the original. The pool has the shelved samples and the
published ones, so a challenge or a defense can count a second time there. The lab with the highest
final reputation wins. Only the report has the final scores, and `/claims` and `/standings` don't change.

**Points.** Challenges, defenses and last replications are all *replications*. One *holds* if its
result is significant in the claim's direction, and otherwise fails. Defenses and last replications
always count as planned.

| A claim's standing | Points | If that was planned |
|-|-:|-:|
| Making it | 10 | 20 |
| Each claim that it builds on | 4 | 4 |
| Each replication of it that holds | 5 | 10 |
| Each that fails | -5 | -10 |
| Each failed replication of a claim that it leans on | -2 | -4 |
| Each answered challenge, in place of either of the last two | -1 | -2 |

A lab's reputation is the sum of its claims' standings, plus 1 for each challenge that it made, or 2
for a planned one.

**Answered challenges.** A failed challenge is *answered* when one of these holds for the same claim,
with groups at least twice as large. So groups of 20 answer a challenge with groups of 10, and 19 don't.
- The claim's defense answers it, whichever of them came first.
- The claim's last replication answers it only if it's *late*, which means that it was published on
  the game day of the reveal, or the day before. This changes only the final scores. It doesn't apply
  to a game that was created before the server had this rule.

An answered challenge costs less, but it's still a failure. It counts in `shaken_by`, stays in the
pool and earns its challenger the same. A failed defense or last replication is never answered.

**Your own evidence.** Before you pay for a large study or a defense, `GET /my-evidence` shows what
all the evidence within your reach says. Asking is free, works on every day and after the reveal, and
can't get you a luckier p-value. Its `evidence` has an entry for each question on which your lab has a
result, whether that's undecided, shelved or published. It never includes a rival's unpublished results.
- `studies` has the numbers of your studies with a result on that question, lowest first.
- `own` is the pool of those results.
- `published` is the field's pool as `/evidence` shows it, or null if there's none.
- `combined` is the two together, with each sample once. It's the pool that the field would see if
  you published all of those results now. A claim, challenge or defense still rests on one study.

## Running it for a class
The server listens on `HOST` and `PORT` (127.0.0.1:8080), and keeps its data in the folder `DATA`
(data/). Set `HOSTS` to its public names, if it has any.

Anyone who can reach it can sign up, but only the accounts in `INSTRUCTORS` can create games. That's
a list of names, separated by commas, which is read at the start. Case, spaces around a name and
empty items are ignored, and a name with a comma can't be listed. If it's unset or empty, nobody can
create a game. The list decides nothing else: whoever created a game runs it, listed or not.

**A listed name belongs to whoever signs up with it first,** so list your instructors after they have
signed up, and then restart the server.

Days end by the server's clock, and a deadline is never moved. So if a wrong clock leaves a deadline
far off, the instructor can end that day by hand, with `POST /days`. Idempotency keys lapse by that
clock too, so one that runs fast shortens their 30 days.

## Routes
Bodies are JSON. A refusal has an `error` code and a `message`. If a list has a `next`, pass it as
`?from=` to get the next page.

`POST /join` and `POST /login` take a `name` and a `password`, and return a bearer `token`. It lasts 30
days, or until `POST /logout`, so log in again during a longer game. A new name with an `@` in it gets
400 `bad_name`, since the server can't tell whose email address is whose.

`GET /games` lists your games. `POST /games` creates one, or answers 403 `not_instructor` if you
aren't in `INSTRUCTORS`. A game takes a `title`, and optionally `days` (14, up to 60), `day_minutes`
(1440) and `daily_grant` (300, from 50 to 500). It can also take a `variable_count` (8, up to 12) for an
invented world, or else a `world` of your own as above, with each cause listed before its outcomes.
The other routes are under `/games/ID`:

| Who | Route | What it does |
|-|-|-|
| Instructor | `POST /labs` `{student, name}` | Enrolls an account as a lab |
| | `POST /days` `{day}` | Starts day 1, or a later day early. Otherwise days pass by themselves |
| | `POST /reveal` `{early?}` | Ends the game. Before the last day, `early` has to be true |
| A lab | `GET /budget` | Shows its grants and spending |
| | `POST /studies` `{cause, outcomes, group_size, prediction?}` | Orders a study |
| | `GET /studies`, `/studies/N`, `/studies/N/data` | Shows its own studies, results and raw readings |
| | `GET /my-evidence` | Pools its results, in the order of `/evidence` and with no pages |
| | `POST /studies/N/prediction` `{outcome, expects}` | Files a prediction |
| | `POST /studies/N/shelve` | Shelves a study |
| | `POST /claims` `{study, outcome, builds_on?}` | Makes a claim |
| | `POST /claims/N/challenges` `{study}` | Challenges one |
| | `POST /claims/N/defense` `{group_size}` | Orders a defense of its own claim, and returns that study |
| | `POST /notes` `{study, outcome}` | Publishes a note |
| Both | `GET /games/ID` itself, `/labs` | Shows the day and the variables, and the roster |
| | `GET /papers`, `/evidence` | Shows all that's published, and its pooled results |
| | `GET /claims`, `/claims/N`, `/standings` | Shows the claims, what they lean on, and the ranking |
| | `GET /report`, `/report/shelved` | After the reveal, shows the report and each shelved result |

**Replies.** A result or a pool has its `samples`, `group_size`, `effect`, `p` and `finding`. A claim's
`replications` lists its challenges and its defense in the papers' order. Each has its `lab` and
`group_size`, and says whether it `held`, was `planned`, is a `defense` and is `answered`. A defense's
study and paper have `defends`, which is the claim's number, and the paper's `kind` is `defense`. In
the report, a claim's `defense_held` and `defense_effect` are null if no defense was published.

**Refusals.** A defense is refused with 404 if N isn't a claim, then 403 `not_author`, 409
`already_defended` or 409 `too_small`, and then as any study is. That costs nothing, and doesn't use up
the defense. A reveal is refused with 400 if its body isn't JSON, has another field, or has an `early`
that isn't true or false. Then come 404, 403 `not_instructor`, 409 `game_over` and 409 `not_last_day`.
An empty body, or `{}`, means that `early` is false.

**Retries.** Send an `idempotency-key` header to make a write safe to retry. The same request under the
same key then gets the first reply, and isn't done again. A key belongs to your account, and lasts 30
days from its first use, across restarts and logins. After that it counts as new. A refused write
doesn't use up its key. Signing up, logging in and logging out ignore keys. An account may have at most
5,000 keys in those 30 days. Past that, a write under a new key gets 429 `too_many` and changes nothing.
Its retries, its writes without a key and other accounts still work.

## What's proved, and what's only tested
The proofs are about what's stored and how it's added up. They trust the store's library, and say
nothing of data that was saved before a rule existed.

**These are proved.**
- A prediction counts as in advance exactly when it was filed before its data existed. A paper is
  planned exactly when it has such a prediction, in its own direction if it's a claim.
- A paper reports its own sample's result. A pool counts each sample once, and the published pool has
  every paper's sample and no other.
- Until the reveal, the report is refused. The standings, and all else that the whole class can read,
  are worked out from the public record, and not from the stored studies or the true effects. Ordering
  or shelving a study adds nothing to that record.
- A lab's budget, each of its studies and its own evidence don't depend on a rival's unpublished work.
- Every failed replication lowers the standing of its claim, of each that leans on it, and of no other,
  in the final standings too. One that holds lowers none. A challenge is answered just as described above.
- A claim is significant. A challenge is to a rival's claim, on the same question, at least as large,
  and its lab's only one to that claim.
- A claim has at most one defense, which is its author's. Its data and its paper are saved together.
- A lab's spending is the sum of its studies' costs, and is never over its grants.
- Only the instructor ends a day early or reveals a game, and a deadline is never moved.
- Data is drawn at most once. Worlds, settings, predictions and papers never change, and after the
  reveal no study or published pool does either.

**These are only tested.**
- A fair request is accepted, a route saves what was asked for, and its reply shows the right numbers.
  That includes costs, points, reputations and the winner, and that every shelved sample and the right
  replications reach the report. Random seasons are played against a plain model of the game.
- Each study gets data that follows the true effects and can't be foreseen, and the p-values are right.
- A claim goes to the first lab, and builds only on related claims.
- Outsiders can't read a game, and each route acts for its real caller. The public record itself, a
  lab's list of studies and the replies to writes give no secret away. Nothing checks whether the
  time that a reply takes does.
- Only listed accounts create games, and every name that can sign up can be enrolled.
- Days end on time, only `{"early": true}` ends a game early, and older games keep their scoring.
- A retried write happens once, and an account has at most 5,000 keys.
- The server survives races, crashes and disk failures, and the largest game that the limits allow.
