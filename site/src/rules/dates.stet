// When a survey was made, and when it's being read.
import ./survey { CalendarYear }

pub data Dates { survey_year: CalendarYear, this_year: CalendarYear }
