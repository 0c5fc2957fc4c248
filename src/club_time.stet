// Times on the club's own clock, whose zone main provides.
import settings
import zone { Zone }

pub fn club_zone() -> Zone { settings.Given<Zone>.get() }

pub fn shown(club: Zone, moment: Moment) -> Text { club.format("%Y-%m-%d %H:%M %Z", moment) }
