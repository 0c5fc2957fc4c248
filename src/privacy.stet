// Proves that what's served at one card's address says nothing of any other card. Nothing calls
// this code, and main imports it so that it's proved.
import error
import zone { Zone }
import server/http { Response, Success }
import ./api
import ./card { Card }
import ./card_page
import ./state { State }

// Every route that reads cards for someone who hasn't logged in. Add a case for each new one.
pub type Get = json(status: Success) | page(is_officer: Bool, club: Zone)

type Outcome = replied(Response) | refused(error.Error)

fn outcome_of(state: State, id: Str, get: Get) -> Outcome {
  response = match get {
    :json(status) => api.card_reply(state, id, status)
    :page(is_officer, club) => card_page.card_reply(state, id, is_officer, club)
  } catch refusal {
    return :refused(refusal)
  }

  :replied(response)
}

// Adding, changing or removing another card makes no difference to the reply for `id`, even if
// that's a refusal.
pub fn other_card_changes_no_reply(
  edit state: State,
  id: Str,
  get: Get,
  other_id: Str,
  other: Card?,
) -> ProofOnly<Bool> fails nothing {
  claim result

  if other_id == id { return proof_only(true) }
  before = outcome_of(state, id, get)
  if other is some(card) { state.cards.put(other_id, card) } else { state.cards.remove(other_id) }
  after = outcome_of(state, id, get)
  proof_only(identical(before, after))
}
