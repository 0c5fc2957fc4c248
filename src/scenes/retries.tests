// Requests that are repeated under an idempotency key.
import tasks
import server/scenarios { anonymous, move_clock }
import ./helpers/cards {
  approve, card_json, desk_rows, enter_under, new_card, number_of, status_of, turn_away,
}
import ./helpers/launches { close_launch, open_launch, summer }
import ./helpers/server { cut_power, from_address, proxied, restart, rita, with_server }
import /src/rocket { Rocket }
import /src/samples { c6, cluster_of, entry, safe_rocket, sized_rocket }

with scenarios

test "a retry gets the first card, for a large rocket and after a restart" {
  with_server(() => {
    _ = new_card("Ann", safe_rocket())  // A repeat has to tell its own card from this one.
    body = entry("Di", sized_rocket(2, 4, c6))
    first = enter_under(anonymous(), "first", body)
    expect first.status() == 201 and first.int_at("number") == 2
    expect first.int_at("total_impulse_mns") == 70_400 and first.text_at("class") == "F"
    second = enter_under(anonymous(), "first", body)
    restart()
    for repeat in [second, enter_under(anonymous(), "first", body)] {
      expect repeat.status() == 201 and repeat.body == first.body
    }

    other = enter_under(anonymous(), "first", entry("Ed", sized_rocket(2, 4, c6)))
    expect other.status() == 409 and other.text_at("error") == "key_reused"

    largest = List.filled_by(
      2,
      _ => enter_under(anonymous(), "second", entry("Di", sized_rocket(10, 100, c6))),
    )
    expect largest.all(reply => reply.status() == 201 and reply.int_at("number") == 3)
    expect largest[0].body == largest[1].body
    expect desk_rows().map(row => row.cut('|').0) == ["Card 1", "Card 2", "Card 3"]
  })
}

test "a large entry's twin, sent at the same time, gets the same card" {
  with_server(() => {
    body = entry("Ann", sized_rocket(2, 4, c6))
    replies =
      simulate(only: [], () => tasks.map_index(2, _ => enter_under(anonymous(), "key", body)))
    expect replies.all(reply => reply.status() == 201) and replies[0].body == replies[1].body
  })
}

test "whatever fails, an acknowledged card is kept, and a retry doesn't enter it twice" {
  with_server(() => {
    body = entry("Ann", safe_rocket())
    replies = simulate(() => tasks.map_index(2, i => enter_under(anonymous(), "flyer-{i}", body)))
    for reply in replies {
      if reply.end is :status(201) { expect status_of(reply.text_at("id")) == "waiting" }
    }

    retries = tasks.map_index(2, i => enter_under(anonymous(), "flyer-{i}", body))
    expect retries.map(retry => retry.int_at("number")).sorted() == [1, 2]
  })
}

test "whatever fails, a large entry that's sent several times at once gets its one card" {
  set_time_limit(120s)
  with_server(() => {
    body = entry("Ann", sized_rocket(2, 4, c6))
    replies = simulate(() => tasks.map_index(2, _ => enter_under(anonymous(), "key", body)))
    last = enter_under(anonymous(), "key", body)
    expect last.status() == 201 and desk_rows().size == 1
    for reply in replies {
      if reply.end is :status(201) { expect reply.body == last.body }
    }
  })
}

test "the officer's repeat of a decision gets the card too, for the largest rocket" {
  with_server(() => {
    path = "/api/cards/{new_card("Ann", sized_rocket(10, 100))}/{each("approve", "turn-away")}"
    officer = rita().with_header("idempotency-key", "key")
    replies = List.filled_by(2, _ => officer.post(path, `{}`))
    expect replies.all(reply => reply.status() == 200) and replies[0].body == replies[1].body
  })
}

type Height = Int where 1 <= it <= 10
type Width = Int where 1 <= it <= 100
type Meanwhile = approve | turn_away | open_launch | close_launch | hours_pass | power_cut

// Four of `hours_pass` come to just under a day.
type Meanwhiles = List<Meanwhile> where it.size <= 4

fn check_repeats(rocket: Rocket, events: List<Meanwhile>) {
  with_server(() => {
    restart(proxied)
    (flyer, stranger) = (from_address("203.0.113.1"), from_address("203.0.113.2"))
    body = entry("Ann", rocket)
    first = enter_under(flyer, "key", body)
    id = first.text_at("id")
    expect first.status() == 201 and first.body == card_json(id).body
    expect not first.contains("x-already-done")
    for event in events {
      match event {
        :approve => _ = approve(rita(), id)
        :turn_away => _ = turn_away(rita(), id, "No.")
        :open_launch => _ = open_launch(summer)
        :close_launch => _ = close_launch(1)
        :hours_pass => move_clock(5h + 59m)
        :power_cut => cut_power(proxied)
      }

      repeat = enter_under(flyer, "key", body)
      expect repeat.status() == 201 and repeat.body == card_json(id).body
      expect repeat.header("x-already-done") == "1"
    }

    for (refusal, code) in [
      (enter_under(flyer, "key", entry("Bo", rocket)), "key_reused"),
      (enter_under(stranger, "key", body), "unsure"),
    ] {
      expect refusal.status() == 409 and refusal.text_at("error") == code
      expect not refusal.contains(id)
    }

    expect number_of(new_card("Cy", safe_rocket())) == 2
  })
}

test "whatever the rocket's size, its flyer's repeat gets the card as it now is, and no other does" (
  height: Height,
  width: Width,
  events: Meanwhiles,
) {
  set_time_limit(120s)
  check_repeats(sized_rocket(height, width), events)
}

test "the smallest and the largest rockets' keys last a day" {
  set_time_limit(120s)
  rocket = each(cluster_of([1]), sized_rocket(10, 100))
  check_repeats(rocket, [:approve] + List.filled(4, Meanwhile.hours_pass) + [:power_cut])
}
