// The review that's under way, which is saved in the browser.
import json { Json }
import locale
import storage
import time { Date }
import ./rules/review { Review }

data Saved { review: Review? = none }
Saved is Json

live store = storage.slot("review", Saved {})

pub live current = @store.value.review

pub fn today() -> Date { locale.local_date(Clock.now()) else time.date(Clock.now()) }

pub fn open(review: Review) { @store.set(Saved { review }) }
