// One meeting of the club on its field, which the officer opens and closes.
import ./field_limits { Limits }
import ./rocket { Name }

// None of this changes once the launch has opened.
pub data Launch { number: Int, name: Name, limits: Limits, opened_at: Moment }
