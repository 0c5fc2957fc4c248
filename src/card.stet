// A flight card: one flyer's request to fly one rocket.
import ./rocket { Name, Rocket }

// `number` is for people to call out. The id in a card's address is its key in the store.
pub data Card { number: Int, entered_at: Moment, flyer: Name, rocket: Rocket }
