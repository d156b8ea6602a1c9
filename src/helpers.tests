// What several files of tests share.
import time { Date }

pub fn date(text: Str) -> Date { Date.read(text) else panic("not a date") }
