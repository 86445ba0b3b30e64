import sim

// A journal for tests, which keeps its records in memory. In a simulation, it's sometimes down.
pub shared type FakeJournal { pub records: List<Record> = [], pub findings: List<Finding> = [] }

pub FakeJournal is Journal {
  fn read_sweep(self, rule: Str, date: Date) -> Journal.read_sweep {
    if sim.should_fail("read a sweep") { return :down("simulated") }
    :records(
      @records.filter(record => record.rule == rule and record.date == date),
      @findings.filter(finding => finding.rule == rule and finding.date == date),
    )
  }

  fn read_date(self, date: Date) -> Journal.read_date {
    if sim.should_fail("read a date") { return :down("simulated") }
    :records(
      @records.filter(record => record.date == date),
      @findings.filter(finding => finding.date == date),
    )
  }

  fn add(edit self, record: Record) -> Journal.add {
    if sim.should_fail("add") { return :down("simulated") }
    key = record.key()
    if @records.any(other => other.key() == key) { return :taken }
    @records.push(record)
    if sim.should_fail("confirm an add") { :down("simulated") } else { :added }
  }

  fn update(edit self, record: Record) -> Journal.update {
    if sim.should_fail("update") { return :down("simulated") }
    key = record.key()
    for edit other in @records {
      if other.key() == key { other = record }
    }

    :updated
  }

  fn add_finding(edit self, finding: Finding) -> Journal.add_finding {
    if sim.should_fail("add a finding") { return :down("simulated") }
    if @findings.first_where(other => other.key() == finding.key()) is some(earlier) {
      return :stored(earlier)
    }

    @findings.push(finding)
    if sim.should_fail("confirm a finding") { :down("simulated") } else { :stored(finding) }
  }
}
