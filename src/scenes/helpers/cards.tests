// Enters and decides cards, and reads them back from their addresses, the desk and the log.
import csv
import json
import server/scenarios { Reply, TestClient, anonymous }
import ./server { rita }
import /src/pages { lines_of }
import /src/rocket { Rocket }
import /src/samples { entry }

pub fn enter(body: Str) -> Reply { anonymous().post("/api/cards", body) }

pub fn enter_under(client: TestClient, key: Str, body: Str) -> Reply {
  client.with_header("idempotency-key", key).post("/api/cards", body)
}

// Returns the new card's id.
pub fn new_card(flyer: Str, rocket: Rocket) -> Text { enter(entry(flyer, rocket)).text_at("id") }

pub fn approve(client: TestClient, id: Str) -> Reply { client.post("/api/cards/{id}/approve", "") }

pub fn turn_away(client: TestClient, id: Str, note: Str? = none) -> Reply {
  body: Text = if note is some(text) { json.object().put("note", text).finish() } else { `{}` }
  client.post("/api/cards/{id}/turn-away", body)
}

// Which card a drawn step decides, counting back from the newest.
pub type CardsAgo = Int where 0 <= it <= 2

pub fn decide(client: TestClient, id: Str, approves: Bool, is_on_page: Bool) -> Reply {
  path = "/cards/{id}/{if approves { "approve" } else { "turn-away" }}"
  if is_on_page { client.post(path, "", :form) } else { client.post("/api{path}", `{}`) }
}

pub fn card_json(id: Str) -> Reply { anonymous().get("/api/cards/{id}") }
pub fn number_of(id: Str) -> Int { card_json(id).int_at("number") }
pub fn status_of(id: Str) -> Text { card_json(id).text_at("status") }
pub fn launch_of(id: Str) -> Int? { json.parse(card_json(id).body).at("launch").opt_int() }

pub fn reasons_of(id: Str) -> List<Text> {
  json.decode<List<Text>>(card_json(id).json_at("reasons"))
}

pub fn card_page(id: Str) -> Reply { anonymous().get("/cards/{id}") }
pub fn card_lines(id: Str) -> List<Text> { lines_of(card_page(id).body) }

pub const none_waiting = "No cards are waiting."

pub fn desk_rows() -> List<Text> {
  lines_of(rita().get("/desk").body).filter(line => line.starts_with("Card "))
}

// Returns the address of the desk's "More cards" link.
pub fn more_cards(desk: Reply) -> Text? {
  cursor = (try desk.body.cut_text("/desk?from=").1).cut('\'').0
  "/desk?from={cursor}"
}

pub data LogRow { card: Int, flyer: Text, decision: Text, launch: Text = "" }
LogRow is csv.Csv

pub fn log_rows(officer: TestClient, query: Str = "") -> List<LogRow> {
  csv.decode<LogRow>(officer.get("/log.csv{query}").body, ',')
}

// As in "3 Spring".
pub fn card_and_launch(row: LogRow) -> Text { "{row.card} {row.launch}" }

// Returns every cell of the first card in today's log.
pub fn first_logged(officer: TestClient) -> List<Text> {
  csv.rows(officer.get("/log.csv").body, ',')[1]
}

// Returns a whole log, with a | between its cells.
pub fn log_lines(log: Reply) -> List<Text> { csv.rows(log.body, ',').map(row => row.join("|")) }

pub const log_columns = "card|decided_at|flyer|rocket|stages|motors|total_impulse_mns|class|decision|officer|reasons|note|launch"
