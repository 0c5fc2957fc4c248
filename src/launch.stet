// One meeting of the club on its field, which the officer opens and closes.
import ./field_limits { Limits }
import ./rocket { Name }

// None of this changes once the launch has opened.
pub data Launch { number: Int, name: Name, limits: Limits, opened_at: Moment }

// `turned_away` counts the cards that were still waiting.
pub data ClosedLaunch { launch: Launch, closed_at: Moment, turned_away: Int }
