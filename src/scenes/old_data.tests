// Data that earlier builds wrote.
import server/scenarios { anonymous, move_clock, start }
import ./helpers/cards {
  approve, card_and_launch, card_json, card_lines, desk_rows, enter_under, launch_of, log_rows,
  none_waiting, reasons_of, status_of, turn_away,
}
import ./helpers/launches {
  change_limits, close_launch, closing_warning, launch_lines, open_launch, over_g, spring,
  typed_park, windy,
}
import ./helpers/server { from_address, proxied, rita, with_data }
import ./helpers/typing { filled_in, open_form, send_form }

with scenarios

// The last build without launches wrote these files. They have two cards of class H.
const before_launches = embed "old_data/before_launches/"
const old_approved = "06647c0acf93103cf92e8783940cb578"
const old_waiting = "06647c0acfc1f0254ab5a154f1c24357"

fn with_old_data(scene: fn()) { with_data(before_launches, true, scene) }

test "a card that was waiting before there were launches is checked and closed by the first" {
  with_old_data(() => {
    expect desk_rows() == ["Card 2|Bo|Heavy|H|passed"]
    _ = open_launch(spring)
    expect reasons_of(old_waiting) == [over_g] and close_launch(1).int_at("turned_away") == 1
    expect log_rows(rita(), "?launch=1").map(card_and_launch) == ["2 Spring"]
      and log_rows(rita(), "?date=2027-01-07").map(card_and_launch) == ["1 "]
    expect launch_of(old_approved) is none
  })
}

test "the first launch's limits can change on data from before there were launches" {
  with_old_data(() => {
    _ = open_launch(spring)
    expect change_limits(1, `{"max_class":"H"}`).status() == 200 and reasons_of(old_waiting) == []
    expect change_limits(1, windy).status() == 200 and reasons_of(old_approved) == []
  })
}

test "the officer opens and closes a launch on the desk, and a form then makes a new card" {
  with_old_data(() => {
    _ = turn_away(rita(), old_waiting)
    var browser = anonymous().with_cookies()
    expect browser.post("/launches", typed_park).status() == 401
    desk = browser.post("/login", "name=rita&password=rita+password")
    expect desk.contains(`action="/launches"`) and closing_warning() is none

    open_desk = browser.post("/launches", typed_park)
    expect open_desk.contains(`action="/launches/1/close"`)
    expect not open_desk.contains(`action="/launches"`)
    expect launch_lines(anonymous().get("/"))
      == ["Launch: Park", "Limits: up to class D, and a coast of up to 1.5 s"]
    body = filled_in(open_form()).replace("impulse=8800", "impulse=20001")
    first = send_form(body)
    expect send_form(body) == first
      and card_lines(first).has("Class E is over this launch's limit of class D.")
    expect closing_warning() == "Closing will turn away 1 card. It can't be undone."

    _ = browser.post_cross_site("/launches/1/close", "")
    expect status_of(first) == "waiting"
    expect browser.post("/launches/1/close", "").contains(none_waiting)
    second = send_form(body)
    expect second != first and send_form(body) == second and status_of(first) == "turned_away"
    expect status_of(second) == "waiting" and reasons_of(second) == []
    expect status_of(old_approved) == "approved" and reasons_of(old_approved) == []
  })
}

// The last build that kept a whole card for a repeat wrote these files, late on 2027-01-07.
const kept_whole_card = embed "old_data/kept_whole_card/"

// A key lasts a day, so this takes a scene from its usual 2027-03-01 back to 2027-01-08.
const back_to_next_morning = -52 * 24h

test "a key from before an upgrade still gets its card" {
  with_data(kept_whole_card, false, () => {
    move_clock(back_to_next_morning)
    start(proxied)
    id = "06647e557c342011eb11c0d7f91c4568"
    expect approve(rita(), id).status() == 200
    body = `{"flyer":"Ann","rocket":{"name":"Alpha","stages":[{"ignition":"launch_pad",`
      + `"motors":[{"impulse_mns":8800,"burn_ms":1000,"ejection":"plugged"}]}]}}`
    repeat = enter_under(from_address("203.0.113.1"), "old", body)
    expect repeat.status() == 201 and repeat.body == card_json(id).body
  })
}
