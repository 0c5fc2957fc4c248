// The log of a day or of a launch, as a spreadsheet for the club's records.
import csv
import error
import time { Date }
import zone { Zone }
import server/http { Request, Response }
import server/sheets
import server/verbs { Verbs }
import ./access { Officer }
import ./card { Card }
import ./club_time { club_zone }
import ./impulse_class { class_of }
import ./state { State, database }
import ./wording

pub fn add_routes(edit router: http.Router<Text>) { router.read("GET /log.csv", download) }

table Column        | format: csv.ColumnFormat {
  card              | :general
  decided_at        | :general
  flyer             | :words
  rocket            | :words
  stages            | :general
  motors            | :general
  total_impulse_mns | :general
  class             | :general
  decision          | :general
  officer           | :words
  reasons           | :words
  note              | :words
  launch            | :words
}

data Wanted is http.Query { date: Date?, launch: Int? }

fn download(_: Officer, request: Request, wanted: Wanted) -> Response {
  club = club_zone()
  if wanted.launch is some(number) {
    error.check(wanted.date is none, "Ask for a launch's log or a day's, and not both.")
    return database.read(request, state => {
      ids = error.found(state.ids_decided_in(number))
      sheets.download("launch-{number}-log.csv", sheet_of(state, ids, club))
    })
  }

  day = wanted.date else club_time.today(club)
  next_day = error.check_field("date", day.plus_days(1), "is too far in the future")
  (start, end) = (club.start_of_day(day), club.start_of_day(next_day))
  database.read(request, state => {
    ids = state.ids_decided_between(start, end)
    sheets.download("launch-log-{day}.csv", sheet_of(state, ids, club))
  })
}

fn sheet_of(state: State, ids: [Text], club: Zone) -> csv.Writer {
  var sheet = csv.Writer.for_people(',', Column.all.map(column => column.format))
  sheet.write_row(Column.all.map<Text>(column => column.name))
  for id in ids {
    card = state.listed_card(id)
    sheet.write_row(Column.all.map(column => cell(column, card, club)))
  }

  sheet
}

fn cell(column: Column, card: Card, club: Zone) -> Text {
  decision = card.decision else panic("the log has only decided cards")
  match column {
    :card => "{card.number}"
    :decided_at => club_time.shown(club, decision.at)
    :flyer => card.flyer
    :rocket => card.rocket.name
    :stages => "{card.rocket.stages.size}"
    :motors => "{card.rocket.stages.sum(stage => stage.motors.size)}"
    :total_impulse_mns => "{card.rocket.total_impulse()}"
    :class => "{class_of(card.rocket)}"
    :decision => card.status().label
    :officer => decision.officer
    :reasons => wording.reasons(card.reasons(decision.launch)).join(" ")
    :note => card.note() else ""
    :launch => decision.launch?.name else ""
  }
}
