// Closing a launch, which turns away the cards that are waiting.
import server/scenarios { anonymous, as_user, move_clock }
import ./helpers/cards {
  approve, card_and_launch, card_json, desk_rows, launch_of, log_rows, more_cards, new_card,
  none_waiting, reasons_of, status_of,
}
import ./helpers/launches {
  close_launch, closing_note, closing_warning, current_launch, open_launch, seven_cards_at_spring,
  spring, summer,
}
import ./helpers/server { cut_power, log_in, race, restart, rita, starts_as, with_server }
import /src/samples { cluster_of, entry, safe_rocket }

with scenarios

test "closing turns away the waiting cards, and no card's reasons change then or at the next launch" {
  with_server(() => {
    ids = seven_cards_at_spring()
    (reasons, opened) = (ids.map(reasons_of), current_launch())
    restart()
    move_clock(5m)
    expect anonymous().post("/api/launches/1/close", "").status() == 401
    expect close_launch(2).status() == 404
    closed = close_launch(1)
    expect closed.status() == 200 and closed.body.starts_with(opened.body.trim_suffix("}"))
    expect closed.int_at("turned_away") == 4
    expect closed.text_at("closed_at").starts_with("2027-03-01T09:05:")
    for number in [2, 4, 6, 7] {
      card = card_json(ids[number - 1])
      expect card.text_at("status") == "turned_away" and card.text_at("note") == closing_note
      expect card.text_at("decided_at") == closed.text_at("closed_at")
      expect approve(rita(), ids[number - 1]).text_at("error") == "already_decided"
    }

    expect ids.map(reasons_of) == reasons and ids.map(launch_of) == [none, 1, 1, 1, 1, 1, 1]
    expect desk_rows() == [] and current_launch().status() == 404
    expect close_launch(9).status() == 404 and close_launch(1).status() == 409

    expect open_launch(summer).int_at("number") == 2
    again = close_launch(1)
    expect again.status() == 409 and again.text_at("error") == "launch_closed"
    expect current_launch().text_at("name") == "Summer" and ids.map(reasons_of) == reasons
    expect [1, 3, 5].all(number => status_of(ids[number - 1]) == "approved")
  })
}

test "the officer who closes a launch is the one who turns its cards away" {
  with_server(() => {
    id = new_card("Ann", safe_rocket())
    _ = open_launch(spring)
    expect starts_as("sam", "sam password")
    _ = as_user("sam").with_login(log_in("sam")).post("/api/launches/1/close", "")
    expect card_json(id).text_at("officer") == "sam"
  })
}

test "the desk counts the waiting cards on all of its pages, and closing logs them in order" {
  with_server(() => {
    _ = open_launch(spring)
    expect closing_warning() == "Closing will turn away 0 cards. It can't be undone."
    for _ in 0..51 { _ = new_card("Ann", safe_rocket()) }
    expect closing_warning() == "Closing will turn away 51 cards. It can't be undone."
    later = more_cards(rita().get("/desk")) else panic("there's a second page")
    expect close_launch(1).int_at("turned_away") == 51
    expect log_rows(rita(), each("", "?launch=1")).map(card_and_launch)
      == List.filled_by(51, at => "{at + 1} Spring")
    expect rita().get(later).contains(none_waiting)
  })
}

test "whatever fails, a launch closes with every waiting card turned away, or turns none away" {
  set_time_limit(120s)
  with_server(() => {
    (ids, officer) = (List.filled_by(3, _ => new_card("Ann", safe_rocket())), rita())
    _ = open_launch(spring)
    reply = simulate(() => officer.post("/api/launches/1/close", ""))
    cut_power()
    is_closed = current_launch().status() == 404
    if reply.end is :status(200) { expect is_closed }
    for id in ids {
      expect status_of(id) == if is_closed { "turned_away" } else { "waiting" }
    }

    expect close_launch(1).status() == if is_closed { 409 } else { 200 }
    expect log_rows(officer).map(row => row.card) == [1, 2, 3]
  })
}

test "a card that's entered or approved as a launch closes is wholly before or after that" {
  with_server(() => {
    (first, officer) = (new_card("Ann", safe_rocket()), rita())
    _ = open_launch(spring)
    calls: List<(Text, Text)> = [
      ("/api/launches/1/close", ""),
      ("/api/cards/{first}/approve", ""),
      ("/api/cards", entry("Bo", cluster_of([200_000]))),
    ]

    replies = race(officer, calls)
    second = replies[2].text_at("id")
    expect replies[1].status() == if status_of(first) == "approved" { 200 } else { 409 }
    expect launch_of(first) == 1
    expect (status_of(second) == "waiting") == (replies[2].json_at("reasons") == "[]")
    expect replies[0].int_at("turned_away")
      == [first, second].count(id => status_of(id) == "turned_away")
  })
}
