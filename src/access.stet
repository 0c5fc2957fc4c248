// Who may call the routes. A flyer has no account, and reaches a card by its unguessable id.
import server/http
import server/rate

// Everyone on the field may share one address, so this allows for a whole launch.
pub type NewCards {}
pub NewCards is http.Limit { rate = rate.Rate { name: "new_cards", n: 600, per: 1h } }

pub type Flyer = http.Anyone<NewCards>

pub const officer_role = 1
pub type Officer = http.Staff<Text>
