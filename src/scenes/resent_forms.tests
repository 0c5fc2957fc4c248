// Which card an entry form leads to when it's sent more than once.
import tasks
import server/scenarios { anonymous }
import ./helpers/cards {
  CardsAgo, LogRow, approve, card_lines, decide, desk_rows, log_rows, number_of, status_of,
}
import ./helpers/server { cut_power, restart, rita, with_server }
import ./helpers/typing {
  Tab, add_motor, filled_in, hidden_fields, open_form, post_form, send_form, typed_booster,
  typed_sustainer,
}
import /src/pages { form_body }

with scenarios

test "a form that's sent again leads to its waiting card, and any other makes a new one" {
  with_server(() => {
    alpha = filled_in(add_motor(open_form()))
    ids = simulate(only: [], () => tasks.map_index(2, _ => send_form(alpha)))
    expect ids[0] == ids[1]
    restart()
    expect send_form(alpha) == ids[0] and desk_rows() == ["Card 1|Ann|Alpha|D|passed"]

    changed = send_form(alpha.trim_suffix("5") + "3")
    expect number_of(changed) == 2
    expect card_lines(changed).has("2||8,800 mNs|1.9 s|3 s")
    expect send_form(alpha) == ids[0]

    expect number_of(send_form(filled_in(add_motor(open_form())))) == 3

    _ = approve(rita(), ids[0])
    again = send_form(alpha)
    expect send_form(alpha) == again and number_of(again) == 4 and status_of(again) == "waiting"
    expect status_of(ids[0]) == "approved"
    expect log_rows(rita()) == [LogRow { card: 1, flyer: "Ann", decision: "approved" }]
  })
}

test "a form is a repeat if it reads the same, however it's typed" {
  with_server(() => {
    form = hidden_fields(open_form())
    first = send_form("{form}flyer=Ann&rocket=Alpha&stage=0&name=&impulse=8800&burn=1.9&delay=P")
    retyping = "flyer=+Ann+&rocket=Alpha&stage=0&name=&impulse=8800&burn=1.90&delay=p"
    expect send_form("{form}{retyping}&stage=0&name=&impulse=&burn=&delay=") == first
    expect desk_rows() == ["Card 1|Ann|Alpha|C|passed"]
  })
}

test "whatever fails, a form that's sent several times at once has one card" {
  with_server(() => {
    body = filled_in(open_form())
    replies = simulate(() => tasks.map_index(2, _ => post_form(body)))
    id = send_form(body)
    for reply in replies {
      if reply.end is :status(303) { expect reply.header("location") == "/cards/{id}" }
    }

    expect desk_rows() == ["Card 1|Ann|Alpha|C|passed"]
  })
}

test "a page from before forms had ids gets one when it's shown again" {
  with_server(() => {
    shown = anonymous().post(each("/draft", "/cards"), typed_booster.replace("8800", "8.8"), :form)
    body = form_body(shown.body).replace("impulse=8.8", "impulse=8800")
    expect send_form(body) == send_form(body)
  })
}

test "a card doesn't show its form's id, and an id that's damaged makes no card" {
  with_server(() => {
    form = open_form()
    form_id = hidden_fields(form).trim_prefix("form_id=").trim_suffix("&")
    expect post_form(filled_in(form).replace(form_id, "1")).status() == 400
    card = anonymous().get("{each("", "/api")}/cards/{send_form(filled_in(form))}")
    expect card.contains("Alpha") and not card.contains(form_id) and desk_rows().size == 1
  })
}

// Each but the first changes one thing in `typed_booster`.
table Retyping | was: Str   | now: Str {
  nothing      | "Ann"      | "Ann"
  flyer        | "Ann"      | "ann"
  rocket       | "Comanche" | "Apache"
  motor        | "C6-0"     | ""
  impulse      | "8800"     | "8801"
  burn         | "1.9"      | "1.901"
  delay        | "delay=0"  | "delay=P"
  second_stage | "delay=0"  | "delay=0&{typed_sustainer}"
}

type FormStep =
  | open(Tab)
  | add_row(Tab)
  | make_mistake(Tab)
  | send(Tab, Retyping)
  | double_click(Tab, Retyping)
  | send_older_page
  | decide(CardsAgo, approves: Bool)
  | power_cut

type FormSteps = List<FormStep> where it.size <= 12

// `opening` counts the times that the form had been opened.
data OpenForm { opening: Int, page: Text }
data SentCard { id: Text, opening: Int?, retyping: Retyping, is_waiting: Bool = true }

fn OpenForm.body(self, retyping: Retyping) -> Text {
  hidden_fields(@page) + typed_booster.replace(retyping.was, retyping.now)
}

fn note_arrival(edit cards: List<SentCard>, sent: SentCard) {
  waiting = cards.first_where(
    card => card.is_waiting
      and card.opening is not none
      and (card.opening, card.retyping) == (sent.opening, sent.retyping)
  )
  if waiting is some(card) {
    expect sent.id == card.id
    return
  }

  expect number_of(sent.id) == cards.size + 1
  cards.push(sent)
}

test "a form leads to its own waiting card for the same entry, or else a new one" (
  steps: FormSteps,
) {
  set_time_limit(120s)
  with_server(() => {
    var tabs = List.filled_by(2, opening => OpenForm { opening, page: open_form() })
    var openings = 2, cards = List<SentCard>()

    // Whatever the steps did, this ends by sending each form once more.
    first: List<FormStep> = [:send(0, :nothing)]
    last: List<FormStep> = [:send(0, :nothing), :send(1, :nothing)]
    for step in first + steps + last {
      match step {
        :open(tab) => {
          tabs[tab] = OpenForm { opening: openings, page: open_form() }
          openings += 1
        }
        :add_row(tab) => tabs[tab].page = add_motor(tabs[tab].page)
        :make_mistake(tab) => {
          body = tabs[tab].body(:nothing).replace("8800", "8.8")
          tabs[tab].page = post_form(body).body
        }
        :send(tab, retyping) | :double_click(tab, retyping) => {
          (opening, body) = (tabs[tab].opening, tabs[tab].body(retyping))
          for id in tasks.map_index(if step is :send(..) { 1 } else { 2 }, _ => send_form(body)) {
            note_arrival(edit cards, SentCard { id, opening, retyping })
          }
        }
        :send_older_page => note_arrival(edit cards, SentCard {
          id: send_form(typed_booster),
          opening: none,
          retyping: :nothing,
        })
        :decide(cards_ago, approves) => {
          edit card = cards[max(cards.size - 1 - cards_ago, 0)]
          _ = decide(rita(), card.id, approves, is_on_page: true)
          card.is_waiting = false
        }
        :power_cut => cut_power()
      }
    }

    expect desk_rows().size == cards.count(card => card.is_waiting)
  })
}
