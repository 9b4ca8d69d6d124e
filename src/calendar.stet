// Which day it is at the company. Shares vest by the day, and in UTC an evening in California is
// already tomorrow.
import settings
import time { Date }
import tzdata
import zone { Zone }

pub type Calendar { zone: Zone? = none }

pub fn from_settings() -> Calendar {
  Calendar {
    zone: settings.parsed("TIME_ZONE", tzdata.load, "a time zone, such as America/Los_Angeles"),
  }
}

// The calendar that `main` read.
pub fn company() -> Frozen<Calendar> { settings.Given<Calendar>.get() }

// The company's date at that moment, or the date in UTC if it has no zone.
pub fn Calendar.date_at(self, moment: Moment) -> Date { @local_date(moment) else time.date(moment) }

// Without a zone, the date that finance wrote is the best guess.
pub fn Calendar.closing_day(self, closes_at: Moment, written: Date) -> Date {
  @local_date(closes_at) else written
}

fn Calendar.local_date(self, moment: Moment) -> Date? { (try @zone).to_local(moment).date }
