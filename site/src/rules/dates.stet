// When a survey was made, and when it's being read.
import ./survey { CalendarYear }

pub data Dates { survey_year: CalendarYear, this_year: CalendarYear }

pub fn Dates.is_old(self) -> Bool { @survey_year < @this_year }
