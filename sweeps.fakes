// A journal for tests, which keeps its records in memory.
pub shared type FakeJournal { pub records: List<Record> = [] }

pub FakeJournal is Journal {
  fn read_sweep(self, rule: Str, date: Date) -> Journal.read_sweep {
    :records(@records.filter(record => record.rule == rule and record.date == date))
  }

  fn read_date(self, date: Date) -> Journal.read_date {
    :records(@records.filter(record => record.date == date))
  }

  fn add(edit self, record: Record) -> Journal.add {
    if @records.any(other => has_same_key(other, record)) { return :taken }
    @records.push(record)
    :added
  }

  fn update(edit self, record: Record) -> Journal.update {
    for edit other in @records {
      if has_same_key(other, record) { other = record }
    }

    :updated
  }
}

fn has_same_key(a: Record, b: Record) -> Bool {
  (a.rule, a.date, a.attempt) == (b.rule, b.date, b.attempt)
}
