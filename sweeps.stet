// Submits cash sweeps before each bank's local cutoff, and reports what was swept and missed.

pub module

part bank, journal, retry, rule, sweep

import backoff
import tasks
import time { Date, TimeOfDay }
import tzdata
import zone { LocalTime, Zone }
import ./attempt { Attempt, add_record }

// Why a bank or a rule was refused.
pub type SetupError = unknown_zone(Text) | invalid_cutoff(Text)

SetupError is Shown {
  fn text(self) -> Text {
    match self {
      :unknown_zone(name) => "there's no time zone named {name}"
      :invalid_cutoff(text) => "{text} isn't a cutoff: write a time after midnight, such as 17:30"
    }
  }
}
