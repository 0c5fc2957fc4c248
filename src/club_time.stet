// Times on the club's own clock, whose zone main provides.
import settings
import time { Date }
import zone { Zone }

pub fn club_zone() -> Zone { settings.Given<Zone>.get() }

pub fn shown(club: Zone, moment: Moment) -> Text { club.format("%Y-%m-%d %H:%M %Z", moment) }

pub fn today(club: Zone) -> Date { club.to_local(Clock.now()).date }
