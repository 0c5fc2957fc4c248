// The officer's queue of waiting cards.
import server/scenarios { Reply }
import ./helpers/cards { approve, more_cards, new_card, none_waiting, turn_away }
import ./helpers/server { rita, with_server }
import /src/pages { lines_of }
import /src/samples { faulty_rocket, four_stage, safe_rocket, unsafe_rocket }

with scenarios

fn card_numbers(desk: Reply) -> List<Int> {
  lines_of(desk.body).filter_map(line => (try line.strip_prefix("Card ")).cut('|').0.to_int())
}

test "the desk says which of the waiting rockets can't fly" {
  with_server(() => {
    _ = new_card("Ann", four_stage())
    _ = new_card("Bo", unsafe_rocket())
    _ = new_card("Cy", safe_rocket())
    _ = new_card("Di", faulty_rocket())
    expect lines_of(rita().get("/desk").body).filter(line => line.has('|')) == [
      "Card|Flyer|Rocket|Class|Check",
      "Card 1|Ann|Ladder|F|passed",
      "Card 2|Bo|Comanche|D|can't fly",
      "Card 3|Cy|Comanche|D|passed",
      "Card 4|Di|Hasty|D|can't fly",
    ]
  })
}

test "the desk lists every waiting card, 50 to a page" {
  with_server(() => {
    ids = List.filled_by(51, _ => new_card("Ann", safe_rocket()))
    officer = rita()
    first = officer.get("/desk")
    expect ids.filter(id => first.contains("/cards/{id}")) == ids[..50]
    second = officer.get(more_cards(first) else panic("there's a second page"))
    expect ids.filter(id => second.contains("/cards/{id}")) == ids[50..]
  })
}

test "a later page of the desk that has run out of cards shows the oldest ones" {
  with_server(() => {
    (ids, officer) = (List.filled_by(51, _ => new_card("Ann", safe_rocket())), rita())
    later = more_cards(officer.get("/desk")) else panic("there's a second page")
    expect card_numbers(officer.get(later)) == [51]
    _ = approve(officer, ids[50])
    again = officer.get(later)
    expect card_numbers(again) == List.filled_by(50, at => at + 1)
    expect not again.contains(none_waiting) and more_cards(again) is none

    for id in ids[..50] { _ = turn_away(officer, id) }
    expect officer.get(later).contains(none_waiting)
  })
}
