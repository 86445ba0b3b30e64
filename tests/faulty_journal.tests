// Wraps the journal that's in force, and delays or refuses some of its calls.

import sweeps { Journal, Record }
import tasks
import time { Date }

pub data FaultyJournal {
  add_time: Duration = 0s,
  update_time: Duration = 0s,
  sweep_read_time: Duration = 0s,
  date_read_time: Duration = 0s,  // passes after the records are read, so they may be out of date
  refused_name: Text? = none,     // Nothing is added under this name.
  refuses_links_until: Moment? = none,
  damaged_date: Date? = none,  // This date can't be read as a whole.
}

pub fn slow_to_write(time: Duration) -> FaultyJournal {
  FaultyJournal { add_time: time, update_time: time }
}

// Returns false if the wait was interrupted. No time means no wait, so that no other task gets in.
fn spend(time: Duration) -> Bool { time == 0s or tasks.sleep(time) is :woke }

fn FaultyJournal.refuses(self, record: Record) -> Bool {
  @refused_name == record.rule
    or (record.state is :link(..) and @refuses_links_until is some(end) and Clock.now() < end)
}

pub FaultyJournal is Journal {
  forward add_finding

  fn read_sweep(self, rule: Str, date: Date) -> Journal.read_sweep {
    if not spend(@sweep_read_time) { return :down("no answer") }
    :records(records, findings) = Journal.read_sweep(rule, date) else return :down("no answer")
    :records(records, findings)
  }

  fn read_date(self, date: Date) -> Journal.read_date {
    :records(records, findings) = Journal.read_date(date) else return :down("no answer")
    if not spend(@date_read_time) { return :down("no answer") }
    if @damaged_date == date { :down("damaged") } else { :records(records, findings) }
  }

  fn add(self, record: Record) -> Journal.add {
    if not spend(@add_time) { return :down("no answer") }
    if @refuses(record) { return :down("busy") }
    match Journal.add(record) {
      :added => :added
      :taken => :taken
      else => :down("no answer")
    }
  }

  fn update(self, record: Record) -> Journal.update {
    if spend(@update_time) and Journal.update(record) is :updated {
      :updated
    } else {
      :down("no answer")
    }
  }
}
