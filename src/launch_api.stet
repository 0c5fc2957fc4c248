// The JSON routes for launches.
import error
import json { Json }
import server/http { Anyone, Created, Request, Response }
import server/verbs { Verbs }
import ./access { Officer }
import ./field_limits { Limits }
import ./impulse_class { Class }
import ./launch { Launch }
import ./rocket { Delay, Name }
import ./state { database }

pub fn add_routes(edit router: http.Router<Text>) {
  router.read("GET /api/launch", show)
  router.write("POST /api/launches", open)
  router.write("POST /api/launches/:number/limits", change_limits)
  router.write("POST /api/launches/:number/close", close)
}

data LaunchReply is Json {
  number: Int,
  name: Text,
  max_class: Class,
  max_coast_ms: Int?,
  opened_at: Moment,
  closed_at: Moment? = none,
  turned_away: Int? = none,
}

fn LaunchReply.new(launch: Launch) -> LaunchReply {
  LaunchReply {
    number: launch.number,
    name: launch.name,
    max_class: launch.limits.max_class,
    max_coast_ms: launch.limits.max_coast_ms,
    opened_at: launch.opened_at,
  }
}

fn show(_: Anyone) -> LaunchReply { LaunchReply(error.found(database.state().open_launch)) }

data NewLaunch { name: Name, max_class: Class, max_coast_ms: Delay? = none }

// JavaScript writes a number that it couldn't read as null, which mustn't lift the limit.
NewLaunch is Json { null_is_none = false }

fn open(officer: Officer, request: Request, new: NewLaunch) -> Response {
  limits = Limits { max_class: new.max_class, max_coast_ms: new.max_coast_ms }
  database.write(request, officer, (state, tx) => {
    Created(LaunchReply(state.open(tx, new.name, limits))).respond()
  })
}

data NewLimits { max_class: Class, max_coast_ms: Delay? = none }
NewLimits is Json { null_is_none = false }

fn change_limits(officer: Officer, request: Request, number: Int, new: NewLimits) -> Response {
  limits = Limits { max_class: new.max_class, max_coast_ms: new.max_coast_ms }
  database.write(request, officer, (state, _) => {
    http.json_of(200, LaunchReply(state.change_limits(number, limits)))
  })
}

fn close(officer: Officer, request: Request, number: Int) -> Response {
  database.write(request, officer, (state, tx) => {
    turned_away = state.waiting_count()
    closing = state.close(tx, number)
    reply = LaunchReply { ..LaunchReply(closing.launch), closed_at: closing.at, turned_away }
    http.json_of(200, reply)
  })
}
