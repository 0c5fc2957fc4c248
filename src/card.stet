// A flight card: one flyer's request to fly one rocket.
import ./rocket { Name, Rocket }
import ./staging { Reason }

// `number` is for people to call out. The id in a card's address is its key in the store.
pub data Card { number: Int, entered_at: Moment, flyer: Name, rocket: Rocket }

pub fn Card.reasons(self) -> List<Reason> { staging.reasons_not_to_fly(@rocket.stages) }
