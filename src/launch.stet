// One meeting of the club on its field, which the officer opens and closes.
import ./field_limits { Limits }
import ./rocket { Name }

// Only `limits` can change, and only while the launch is open.
pub data Launch { number: Int, name: Name, limits: Limits, opened_at: Moment }
