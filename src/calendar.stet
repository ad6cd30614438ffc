// Which day it is for a couple.
import calls
import time { Date }
import tzdata

// Refuses a zone that the server doesn't know, so that only known ones are saved.
pub fn date_in(zone: Str, now: Moment) -> Date {
  tzdata.load(zone)?.to_local(now).date
    else fail calls.invalid("Choose a time zone from the list.", field: "zone")
}
