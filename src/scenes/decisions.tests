// Approving cards and turning them away.
import server/scenarios { anonymous, move_clock }
import ./helpers/cards {
  CardsAgo, LogRow, approve, card_lines, decide, enter, log_rows, new_card, none_waiting, status_of,
  turn_away,
}
import ./helpers/server { cut_power, race, rita, with_server }
import /src/samples { safe_rocket, unsafe_rocket }

with scenarios

test "the officer approves a sound card, and can only turn an unsound one away" {
  with_server(() => {
    (sound, unsound, officer) =
      (new_card("Ann", safe_rocket()), new_card("Bo", unsafe_rocket()), rita())
    expect approve(officer, sound).text_at("officer") == "rita"
    expect turn_away(officer, sound).text_at("error") == "already_decided"
    expect approve(officer, unsound).text_at("error") == "cannot_fly"
    expect status_of(sound) == "approved" and status_of(unsound) == "waiting"

    expect turn_away(officer, unsound, "Plug it.").text_at("note") == "Plug it."
    expect status_of(unsound) == "turned_away"
    expect officer.get("/desk").contains(none_waiting)
    expect approve(officer, "nothing").status() == 404
  })
}

test "a flyer can't decide a card" {
  with_server(() => {
    id = new_card("Ann", safe_rocket())
    expect approve(anonymous(), id).status() == 401
    expect turn_away(anonymous(), id).status() == 401
    expect status_of(id) == "waiting"
  })
}

test "the officer decides on the card's page, which then shows the decision" {
  with_server(() => {
    (sound, unsound) = (new_card("Ann", safe_rocket()), new_card("Bo", unsafe_rocket()))
    var browser = anonymous().with_cookies()
    expect not browser.get("/cards/{sound}").contains("<form")
    expect browser.post("/cards/{sound}/approve", "").status() == 401
    expect browser.post("/cards/{sound}/turn-away", "note=").status() == 401

    _ = browser.post("/login", "name=rita&password=rita+password")
    _ = browser.post_cross_site("/cards/{sound}/approve", "")
    expect status_of(sound) == "waiting"
    undecided = browser.get("/cards/{sound}")
    expect undecided.contains(">Approve</button>") and not undecided.contains("disabled")
    approved = browser.post("/cards/{sound}/approve", "")
    expect approved.contains("<b>approved</b> by rita") and not approved.contains("<form")

    expect browser.get("/cards/{unsound}").body.contains("<button disabled")
    expect browser.post("/cards/{unsound}/approve", "").contains("lists a reason not to fly")
    refused = browser.post("/cards/{unsound}/turn-away", "note=Plug+the+short+motor.")
    expect refused.contains("<b>turned away</b> by rita")
      and refused.contains("Plug the short motor.")
  })
}

test "when an approval races with a refusal, the one that was acknowledged stands" {
  with_server(() => {
    (id, officer) = (new_card("Ann", safe_rocket()), rita())
    calls: List<(Text, Text)> = [
      ("/api/cards/{id}/approve", `{}`),
      ("/api/cards/{id}/turn-away", `{}`),
    ]
    codes = race(officer, calls).map(reply => reply.status())
    expect codes == if status_of(id) == "approved" { [200, 409] } else { [409, 200] }
  })
}

test "whatever fails, an acknowledged decision is kept, and is in the log once" {
  with_server(() => {
    (id, officer) = (new_card("Ann", safe_rocket()), rita())
    reply = simulate(() => approve(officer, id))
    is_approved = status_of(id) == "approved"
    if reply.end is :status(200) { expect is_approved }

    expect approve(officer, id).status() == if is_approved { 409 } else { 200 }
    cut_power()
    expect log_rows(officer) == [LogRow { card: 1, flyer: "Ann", decision: "approved" }]
  })
}

data Attempt { cards_ago: CardsAgo, approves: Bool, is_officer: Bool, is_on_page: Bool }
type Action = enter(is_sound: Bool) | decide(Attempt) | next_day | power_cut
type Actions = List<Action> where it.size <= 12

data ModelCard { id: Text, is_sound: Bool, status: Text = "waiting" }

fn Attempt.expected_status(self, card: ModelCard) -> Int {
  if not @is_officer { return 401 }
  if card.status != "waiting" or (@approves and not card.is_sound) { return 409 }
  if @is_on_page { 303 } else { 200 }
}

fn model_card(is_sound: Bool) -> ModelCard {
  ModelCard {
    id: new_card("Ann", if is_sound { safe_rocket() } else { unsafe_rocket() }),
    is_sound,
  }
}

test "the cards, the desk and each day's log agree with a plain list" (actions: Actions) {
  set_time_limit(120s)
  with_server(() => {
    var cards: List<ModelCard> = [model_card(true), model_card(false)]
    var logs: List<List<LogRow>> = [[]], officer = rita()
    for action in actions {
      match action {
        :enter(is_sound) => cards.push(model_card(is_sound))
        :decide(attempt) => {
          at = max(cards.size - 1 - attempt.cards_ago, 0)
          edit card = cards[at]
          client = if attempt.is_officer { officer } else { anonymous() }
          status = decide(client, card.id, attempt.approves, attempt.is_on_page).status()
          expect status == attempt.expected_status(card)
          if status < 400 {
            card.status = if attempt.approves { "approved" } else { "turned away" }
            logs[logs.size - 1].push(LogRow { card: at + 1, flyer: "Ann", decision: card.status })
            move_clock(1s)
          }
        }
        :next_day => {
          move_clock(24h)
          logs.push([])
          officer = rita()
        }
        :power_cut => cut_power()
      }

      desk = officer.get("/desk")
      for card in cards {
        expect status_of(card.id) == card.status.replace(" ", "_")
        expect card_lines(card.id)[4].lower_ascii().starts_with(card.status)
        expect desk.contains(card.id) == (card.status == "waiting")
      }

      for day, rows in logs {
        expect log_rows(officer, "?date=2027-03-{(day + 1).zero_pad(2)}") == rows
      }
    }
  })
}
