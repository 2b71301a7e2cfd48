// The routes that set a game up and run it.
import codec
import error
import json { Json }
import random
import settings
import server/http { Created, Reply, Request, Response, SignedIn }
import server/jobs
import server/saved_state { Tx }
import server/verbs { Verbs }
import ./game { DailyGrant, DayMinutes, Days, Game, Title }
import ./paging { Cursor }
import ./state { database, Instructors, State }
import ./world { VariableCount, World }

const max_games_per_instructor = 200

pub fn add_routes(edit router: http.Router<Text>) {
  // allow(mass-assignment): the instructor may write all of the World
  router.write("POST /games", create)
  router.read("GET /games", list)
  router.read("GET /games/:game", show)

  // The largest night, with 264 defenses to shuffle, takes about the one second that a change gets
  // by default. This gives it as long as when the clock ends the day.
  router.with(http.Options { cpu: 5s }, group => group.write("POST /games/:game/days", start_day))
  router.write("POST /games/:game/reveal", reveal_game)
  router.background(() => {
    jobs.when_due(database, state => state.games.times(it => it.day_ends), end_day_on_time)
  })
}

pub data GameReply {
  id: Text,
  title: Text,
  days: Int,
  day_minutes: Int,
  daily_grant: Int,
  variables: List<Text>,
  day: Int,
  day_ends_at: Moment?,
  revealed: Bool,
}

GameReply is Json { writes_null = true }

fn game_reply(id: Str, game: Game) -> GameReply {
  GameReply {
    id,
    title: game.title,
    days: game.days,
    day_minutes: game.day_minutes,
    daily_grant: game.daily_grant,
    variables: game.variables.map(name => Text(name)),
    day: game.day,
    day_ends_at: game.day_ends_at,
    revealed: game.is_revealed,
  }
}

data NewGame is Json {
  title: Title,
  days: Days = 14,
  day_minutes: DayMinutes = 1_440,
  daily_grant: DailyGrant = 300,
  variable_count: VariableCount? = none,
  world: World? = none,
}

// The instructor may write the world, or leave it to be invented.
fn NewGame.make_world(self) -> World {
  if @world is some(written) {
    error.check(@variable_count is none, "send either world or variable_count")
    return written
  }

  var rng = random.new(Random.bytes(8).load_le64(0))
  world.invent(@variable_count else 8, edit rng)
}

fn create(caller: SignedIn<Text>, request: Request, new: NewGame) -> Response {
  // An id from `tx.new_id` starts with a counter, which could hint at a rival's private work.
  id = codec.hex(Random.bytes(12))
  hidden = new.make_world()
  database.write(request, caller, (state, tx) => {
    creator = settings.Given<Instructors>.get().creator(tx)
    if state.games.count_by(it => it.instructor, tx.user_id) >= max_games_per_instructor {
      fail error.conflict("you have too many games", code: "too_many_games")
    }

    game = Game {
      instructor: tx.user_id,
      title: new.title,
      days: new.days,
      day_minutes: new.day_minutes,
      daily_grant: new.daily_grant,
      variables: hidden.variables.sorted(),
      answers_late_challenges: true,
    }

    state.add_game(creator, id, game, hidden)
    Created(game_reply(id, game)).respond()
  })
}

fn show(caller: SignedIn<Text>, request: Request, game: Str) -> GameReply {
  database.read(request, state => game_for(state, caller.id, game))
}

pub fn game_for(state: State, member_id: Str, game: Str) -> GameReply {
  game_reply(game, state.viewer(game, member_id).game)
}

// `next` continues `playing`, which has no quota.
pub data GameList { teaching: List<GameReply>, playing: List<GameReply>, next: Text? }
GameList is Json { writes_null = true }

fn list(caller: SignedIn<Text>, request: Request, cursor: Cursor) -> GameList {
  database.read(request, state => games_for(state, caller.id, cursor))
}

pub fn games_for(state: State, member_id: Str, cursor: Cursor) -> GameList {
  taught = state.games.all_with_key(it => it.instructor, member_id).to_list()
  labs = state.labs.all_with_key(it => it.member, member_id)
  page = labs.page<GameReply>(cursor.from, 100, ((id, _), _) => {
    game_reply(id, state.viewer(id, member_id).game)
  })

  GameList {
    teaching: taught.map(((id, game)) => game_reply(id, game)),
    playing: page.items,
    next: page.next,
  }
}

data NextDay is Json { day: Int }

// The request names the day, so that a double click, or a race with the clock, can't skip one.
fn start_day(caller: SignedIn<Text>, request: Request, game: Str, next: NextDay) -> Response {
  database.write(request, caller, (state, tx) => {
    current = state.game_to_run(game, tx.user_id)
    current.check_open()
    if next.day != current.day + 1 or not current.has_tomorrow() {
      fail error.conflict("that isn't the game's next day", code: "not_next_day")
    }

    state.end_day(tx, game)
    http.json_of(200, game_reply(game, state.viewer(game, tx.user_id).game))
  })
}

fn end_day_on_time(edit state: State, edit tx: Tx, id: Str) {
  is_due = state.games.get(id)?.day_ends_at is some(due) and due <= tx.now
  if not is_due { panic("a step only runs once its row is due") }
  state.end_day(tx, id)
}

data Reveal is Json { early: Bool = false }

fn reveal_game(
  caller: SignedIn<Text>,
  request: Request,
  game: Str,
  body: http.Body,
  sent: http.Later<Reveal>,  // read later, since the body may be empty
) -> Response {
  is_confirmed = not body.bytes.is_empty() and sent.read().early
  database.write(request, caller, (state, tx) => {
    state.game_to_run(game, tx.user_id).check_open()
    state.end_game(tx, game, is_confirmed)
    http.json_of(200, game_for(state, tx.user_id, game))
  })
}
