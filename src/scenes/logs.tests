// The log of a day, and of a launch.
import server/scenarios { anonymous, move_clock }
import ./helpers/cards {
  approve, card_and_launch, log_columns, log_lines, log_rows, new_card, reasons_of, turn_away,
}
import ./helpers/launches {
  close_launch, closing_note, open_launch, over_g, seven_cards_at_spring, spring, summer,
}
import ./helpers/server { restart, rita, with_server }
import /src/samples { cluster_of, coaster, safe_rocket, unsafe_rocket }

with scenarios

test "the log has the decided cards, in the order that they were decided" {
  with_server(() => {
    (ann, bo) = (new_card("Ann", safe_rocket()), new_card("=1+1", unsafe_rocket()))
    _ = new_card("Cy", safe_rocket())
    officer = rita()
    _ = turn_away(officer, bo, "Plug it, then \"ask\".")
    move_clock(1m)
    _ = approve(officer, ann)

    log = officer.get("/log.csv")
    expect log.header("content-disposition").contains("launch-log-2027-03-01.csv")
    expect log_lines(log) == [
      log_columns,
      "2|2027-03-01 02:00 MST|'=1+1|Comanche|2|3|15000|D|turned away|rita|"
        + `Stage 2 ignites at 0.8 s, before stage 1 burns out at 1.9 s.|Plug it, then "ask".|`,
      "1|2027-03-01 02:01 MST|Ann|Comanche|2|3|15000|D|approved|rita|||",
    ]

    expect anonymous().get("/log.csv").status() == 401
  })
}

test "a day's log ends at the club's midnight" {
  with_server(() => {
    (ann, bo) = (new_card("Ann", safe_rocket()), new_card("Bo", safe_rocket()))
    move_clock(21h + 58m)
    _ = approve(rita(), ann)
    expect log_rows(rita()).map(row => row.flyer) == ["Ann"]  // It's already March 2 in UTC.
    move_clock(2m)
    officer = rita()
    _ = approve(officer, bo)

    expect log_rows(officer).map(row => row.flyer) == ["Bo"]
    expect log_rows(officer, "?date=2027-03-01").map(row => row.flyer) == ["Ann"]
    expect log_rows(officer, "?date=0000-01-01") == []
    expect officer.get("/log.csv?date=2027-02-30").status() == 400
    expect officer.get("/log.csv?date=9999-12-31").status() == 400
  })
}

test "when the clocks go forward, a decision is still in just one day's log" {
  with_server(() => {
    restart(["TZ=MST7MDT,M3.2.0,M11.1.0"])
    move_clock(13 * 24h + 21h + 30m)  // March 14 had 23 hours, and ended half an hour ago.
    officer = rita()
    _ = approve(officer, new_card("Ann", safe_rocket()))
    expect log_rows(officer, "?date=2027-03-14") == []
    expect log_rows(officer, "?date=2027-03-15").map(row => row.flyer) == ["Ann"]
  })
}

test "a launch's log has just its decisions, and a day's log names each one's launch" {
  with_server(() => {
    _ = seven_cards_at_spring()
    expect log_rows(rita(), "?launch=1").map(card_and_launch) == ["3 Spring", "5 Spring"]
    _ = close_launch(1)
    _ = open_launch(summer)
    expect log_rows(rita(), "?launch=2") == []
    eight = new_card("Hal", coaster(1_000, :timer_ms(60_000)))
    expect reasons_of(eight) == [] and approve(rita(), eight).status() == 200

    in_spring = [3, 5, 2, 4, 6, 7].map(number => "{number} Spring")
    expect log_rows(rita(), "?launch=1").map(card_and_launch) == in_spring
      and log_rows(rita(), "?launch=2").map(card_and_launch) == ["8 Summer"]
    expect log_rows(rita()).map(card_and_launch) == ["1 "] + in_spring + ["8 Summer"]
  })
}

test "a launch's log runs across days, in the same form as theirs" {
  with_server(() => {
    _ = open_launch(spring.replace("Spring", "=1+1"))
    _ = new_card("Ann", cluster_of([200_000]))
    _ = approve(rita(), new_card("Bo", safe_rocket()))
    move_clock(24h)
    _ = close_launch(1)
    _ = approve(rita(), new_card("Cy", safe_rocket()))

    log = rita().get("/log.csv?launch=1")
    expect log.header("content-disposition").contains("launch-1-log.csv")
    expect log_lines(log) == [
      log_columns,
      "2|2027-03-01 02:00 MST|Bo|Comanche|2|3|15000|D|approved|rita|||'=1+1",
      "1|2027-03-02 02:00 MST|Ann|Alpha|1|1|200000|H|turned away|rita|{over_g}|{closing_note}|'=1+1",
    ]

    expect log_rows(rita(), "?date=2027-03-01").map(card_and_launch) == ["2 '=1+1"]
      and log_rows(rita()).map(card_and_launch) == ["1 '=1+1", "3 "]
  })
}

test "a launch's log is refused to a flyer, for an unknown launch, and along with a date" {
  with_server(() => {
    _ = new_card("Ann", safe_rocket())
    expect rita().get("/log.csv?launch=1").status() == 404
    _ = open_launch(spring)
    expect anonymous().get("/log.csv?launch=1").status() == 401
    for number in [-1, 0, 2] {
      expect rita().get("/log.csv?launch={number}").status() == 404
    }

    expect rita().get("/log.csv?launch=1&date=2027-03-01").status() == 400
  })
}
