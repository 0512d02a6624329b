// Today's date, where the reader is.
import locale
import time

pub fn today() -> time.Date { locale.local_date(Clock.now()) else time.date(Clock.now()) }
