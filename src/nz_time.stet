// The council's days are New Zealand's, wherever the server or the reader is.
import time { Date }
import tzdata
import zone { Zone }

fn new_zealand() -> Zone {
  tzdata.load("Pacific/Auckland") else panic("tzdata has New Zealand's zone")
}

pub fn date_at(moment: Moment) -> Date { new_zealand().to_local(moment).date }

// The midnight that ends `day`. It's none only for the last day that a Date can hold.
pub fn end_of(day: Date) -> Moment? { new_zealand().start_of_day(try day.plus_days(1)) }

// The last day on which something can be done before `deadline`.
pub fn last_day_before(deadline: Moment) -> Date { date_at(deadline - 1ms) }
