// The desk's form for the limits, which mustn't replace any that its page didn't show.
import tasks
import server/scenarios { anonymous, move_clock }
import ./helpers/cards { approve, card_page, log_columns, log_lines, new_card, reasons_of }
import ./helpers/launches {
  Field, change_limits, close_launch, closing_note, current_launch, current_limits, desk_form,
  launch_lines, limits_form, open_launch, retyped, send_limits, spring, summer,
}
import ./helpers/server { cut_power, rita, with_server }
import ./helpers/typing { Tab }
import /src/samples { cluster_of, coasting_rocket }

with scenarios

const limits_changed = "The limits have changed"

fn Field.limits(self) -> (Text, Int?) {
  ("{@max_class}", if @max_coast.is_empty() { none } else { 2_000 })
}

fn Field.typed_into(self, form: Str) -> Text {
  retyped(retyped(form, "max_class", "{@max_class}"), "max_coast", @max_coast)
}

test "the officer changes the limits on the desk, and it's still one launch with one log" {
  with_server(() => {
    _ = open_launch(spring)
    (one, two) = (new_card("Ann", cluster_of([80_001])), new_card("Bo", coasting_rocket()))
    move_clock(5m)
    _ = change_limits(1, `{"max_class":"F"}`)

    var browser = anonymous().with_cookies()
    expect browser.post("/launches/1/limits", "max_class=Z").status() == 401
    _ = browser.post("/login", "name=rita&password=rita+password")
    _ = browser.post_cross_site("/launches/1/limits", "max_class=Z")
    expect limits_form(browser.get("/desk"), 1) == "shown_class=F&max_class=F&max_coast="

    desk = browser.post("/launches/1/limits", "max_class=E&max_coast=1.5")
    expect desk.contains("Waiting, oldest first")
    expect limits_form(desk, 1) == "shown_class=E&shown_coast_ms=1500&max_class=E&max_coast=1.5"
    for page in [desk, anonymous().get("/"), card_page(one)] {
      expect launch_lines(page)
        == ["Launch: Spring", "Limits: up to class E, and a coast of up to 1.5 s"]
    }

    over_e = "Class G is over this launch's limit of class E."
    expect reasons_of(one) == [over_e] and reasons_of(two) == []
    expect approve(rita(), two).int_at("launch") == 1

    closed = close_launch(1)
    expect closed.text_at("max_class") == "E" and closed.int_at("max_coast_ms") == 1_500
    expect closed.int_at("turned_away") == 1
    expect log_lines(rita().get("/log.csv?launch=1")) == [
      log_columns,
      "2|2027-03-01 02:05 MST|Bo|Coaster|2|2|17600|D|approved|rita|||Spring",
      "1|2027-03-01 02:05 MST|Ann|Alpha|1|1|80001|G|turned away|rita|{over_e}|{closing_note}|Spring",
    ]

    expect not browser.get("/desk").contains("/limits")
    expect open_launch(summer).int_at("number") == 2
    refusal = change_limits(1, `{"max_class":"Z"}`)
    expect refusal.status() == 409 and refusal.text_at("error") == "launch_closed"
    for body in [limits_form(desk, 1), "shown_class=G&max_class=Z"] {
      old_page = browser.post("/launches/1/limits", body)
      expect old_page.status() == 409 and old_page.contains("This launch has already closed.")
    }

    expect browser.post("/launches/3/limits", "max_class=Z").status() == 404
    expect limits_form(browser.get("/desk"), 2) == "shown_class=A&max_class=A&max_coast="
    expect current_launch().text_at("max_class") == "A"
  })
}

test "the desk's form, sent as it comes, keeps the limits exactly" {
  with_server(() => {
    opened = open_launch(spring.replace("2000", each("0", "1", "1899", "10000", "3600000")))
    body = desk_form()
    expect send_limits(body).header("location") == "/desk"
    expect current_launch().body == opened.body
  })
}

test "limits that are refused on the desk are explained, and change nothing" {
  with_server(() => {
    opened = open_launch(spring)
    for (body, explanation) in [
      ("max_class=GG&max_coast=2", "one capital letter"),
      ("max_class=&max_coast=2", "one capital letter"),
      ("max_coast=2", "max_class"),
      ("max_class=Z&max_coast=-1", "0 to 3600 seconds"),
      ("max_class=Z&max_coast_ms=2000", "Give only"),
      ("max_class=Z&max_coast=2&name=Park", "Give only"),
      ("shown_coast_ms=2000&max_class=Z", "Give only"),
      ("shown_class=&max_class=Z", "shown_class"),
      ("shown_class=&max_coast=2", "max_class: it is needed"),
      ("shown_class=GG&shown_coast_ms=2000&max_class=Z", "shown_class"),
      ("shown_class=G&shown_coast_ms=soon&max_class=Z", "shown_coast_ms"),
    ] {
      refusal = send_limits(body)
      expect refusal.status() == 400 and refusal.contains(explanation)
    }

    mistyped = "max_class=E&max_coast=soon"
    expect limits_form(send_limits(mistyped), 1) == mistyped
    expect current_launch().body == opened.body
  })
}

test "an old desk doesn't put a limit back up, even after a mistake" {
  with_server(() => {
    _ = open_launch(spring)
    _ = change_limits(1, `{"max_class":"F","max_coast_ms":500}`)
    (first, second) = (desk_form(), desk_form())
    for _ in 0..2 {
      expect send_limits(retyped(first, "max_class", "E")).header("location") == "/desk"
    }

    refusal = send_limits(retyped(second, "max_coast", "1"))
    expect refusal.status() == 409 and refusal.contains(limits_changed)
    expect current_limits() == ("E", 500)
    refilled = limits_form(refusal, 1)
    expect refilled.ends_with("max_class=E&max_coast=0.5")
    expect send_limits(retyped(refilled, "max_coast", "1")).header("location") == "/desk"
    expect current_limits() == ("E", 1_000)

    sent_back = send_limits(retyped(desk_form(), "max_coast", "x"))
    expect sent_back.status() == 400
    expect change_limits(1, `{"max_class":"D","max_coast_ms":1000}`).status() == 200
    expect send_limits(retyped(limits_form(sent_back, 1), "max_coast", "2")).status() == 409
    expect current_limits() == ("D", 1_000)
  })
}

test "on a closed launch's form, a mistake is explained first, and then the closing" {
  with_server(() => {
    _ = open_launch(spring)
    form = desk_form()
    _ = close_launch(1)
    sent_back = send_limits(retyped(form, "max_coast", "x"))
    expect sent_back.status() == 400
    refusal = send_limits(retyped(limits_form(sent_back, 1), "max_coast", "1"))
    expect refusal.status() == 409 and refusal.contains("This launch has already closed.")
  })
}

test "when two desks that show the same limits change them at once, just one goes through" {
  with_server(() => {
    _ = open_launch(spring)
    (officer, form, wanted) = (rita(), desk_form(), [Field.narrow, Field.low])
    bodies = wanted.map(field => field.typed_into(form))
    codes = simulate(
      only: [],
      () => tasks.map_index(2, i => officer.post("/launches/1/limits", bodies[i], :form).status()),
    )
    expect codes.sorted() == [303, 409]
    expect current_limits() == wanted[if codes[0] == 303 { 0 } else { 1 }].limits()
  })
}

type DeskStep =
  | load(Tab)
  | send(Tab, Field)
  | make_mistake(Tab)
  | replace(Field, by_json: Bool)
  | power_cut

type DeskSteps = List<DeskStep> where it.size <= 12

data OpenDesk { showed: Field, form: Text }

fn check_desks(steps: List<DeskStep>) {
  with_server(() => {
    _ = open_launch(spring)
    var present = Field.small
    var desks = List.filled(2, OpenDesk { showed: present, form: desk_form() })
    for step in steps {
      match step {
        :load(tab) => desks[tab] = OpenDesk { showed: present, form: desk_form() }
        :send(tab, wanted) => {
          reply = send_limits(wanted.typed_into(desks[tab].form))
          if desks[tab].showed == present or wanted == present {
            expect reply.status() == 303
            present = wanted
          } else {
            expect reply.status() == 409 and reply.contains(limits_changed)
            desks[tab] = OpenDesk { showed: present, form: limits_form(reply, 1) }
            expect desks[tab].form.ends_with(present.typed())
          }
        }
        :make_mistake(tab) => {
          reply = send_limits(retyped(desks[tab].form, "max_coast", "x"))
          expect reply.status() == 400
          desks[tab].form = limits_form(reply, 1)
        }
        :replace(wanted, by_json) => {
          coast = if wanted.max_coast.is_empty() { "" } else { `,"max_coast_ms":2000` }
          if by_json {
            expect change_limits(1, "\{\"max_class\":\"{wanted.max_class}\"{coast}}").status()
              == 200
          } else {
            expect send_limits(wanted.typed()).status() == 303
          }

          present = wanted
        }
        :power_cut => cut_power()
      }

      expect current_limits() == present.limits()
    }
  })
}

test "through any changes, a desk replaces only the limits that its page showed" (
  steps: DeskSteps,
) {
  set_time_limit(120s)
  check_desks(steps)
}

test "whichever limits a desk showed, finds and asks for, it replaces only those that it showed" {
  set_time_limit(120s)
  check_desks([
    :replace(each(Field.all), true),
    :load(0),
    :replace(each(Field.all), false),
    :make_mistake(0),
    :send(0, each(Field.all)),
  ])
}
