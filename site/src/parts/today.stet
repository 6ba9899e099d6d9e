import locale
import time

pub fn today() -> time.Date { locale.local_date(Clock.now()) else time.date(Clock.now()) }
