// The folder journal, while nobody has harmed it: what it stores, and what it survives.

import io
import sim
import sweeps { Finding, Journal, Record, State }
import system { FakeDisk, Fs }
import tasks
import ../helpers { sample_transfer }
import ./desk { at, march, monday, record_of, tuesday }
import ./fake_bank { BankApi, FakeBank, busy }
import ./journal_files { finding_of, new_journal, open_journal, run_loan_in_folder }

with BankApi = FakeBank {}, Fs, Disk, FileInfo, FileControl = FakeDisk.new()

test "records read back as they were stored" (states: List<State>) {
  with Journal = new_journal() {
    var stored = List<Record>()
    for index, state in states.first_items(4) {
      // A link that leads nowhere is damage.
      sound = if state is :link(..) { State.link("loan", 1) } else { state }
      record = Record { ..record_of("loan", index + 1, sound), at: march("15 16:30:00.000001") }
      expect Journal.add(Record { ..record, state: :submitting(sample_transfer()) }) == :added
      expect Journal.add(record) == :taken
      expect Journal.update(record) == :updated
      stored.push(record)
    }

    expect Journal.read_sweep("loan", monday) == :records(stored, [])
    expect Journal.read_date(monday) is :records(all, [])
      and all.sorted_by(record => record.attempt) == stored
    expect Journal.read_date(tuesday) == :records([], [])
  }
}

test "an attempt keeps its first finding, whatever is stored afterward" {
  with Journal = new_journal() {
    records = [1, 2].map(attempt => record_of("loan", attempt, :submitting(sample_transfer())))
    for record in records { expect Journal.add(record) == :added }

    first = finding_of("loan", each(1, 2))
    expect Journal.add_finding(first) == :stored(first)
    expect Journal.add_finding(Finding { ..first, verdict: :executed("REF1") }) == :stored(first)
    for record in records { expect Journal.update(record) == :updated }

    expect Journal.read_sweep("loan", first.date) == :records(records, [first])
    expect Journal.read_date(first.date) is :records([_, _], [found]) and found == first
    expect Journal.read_sweep("other", first.date) == :records([], [])
    expect Journal.read_date(tuesday) == :records([], [])

    // Earlier versions take every file there for a record.
    expect io.list_names("journal/2027-03-15").size == 2
  }
}

test "any text can name a rule" {
  with Journal = new_journal() {
    for name in ["", "gbp", "GBP", "../up", ".hidden", "東京", "x".repeat(1000)] {
      record = record_of(name, 1, :no_surplus)
      expect Journal.add(record) == :added
      expect Journal.read_sweep(name, record.date) == :records([record], [])
    }
  }
}

test "a bad disk, a crash or a power cut never repeats a sweep" {
  io.make_folders("journal")
  BankApi.answers = [busy]
  at("15 16:59:00")
  simulate(
    () => sim.with_crashes(() => tasks.limit_waits(20s, () => _ = run_loan_in_folder()) catch _ {})
  )

  Disk.restart(Sim.below(9))
  _ = run_loan_in_folder()

  // By now, an attempt that has no outcome is no longer under way.
  _ = tasks.sleep(6m)
  [sweep] = run_loan_in_folder() else panic("there's one rule")
  match sweep.status {
    :swept(..) => expect BankApi.executed.size == 1
    :unconfirmed(..) => expect BankApi.executed.size <= 1
    else => expect sweep.status is :missed(_) and BankApi.executed.is_empty()
  }
}

test "a finding that's confirmed, even at a second try, survives a power cut" {
  io.make_folders("journal")
  (record, finding) = (record_of("loan", 1, :submitting(sample_transfer())), finding_of("loan", 1))
  with Journal = open_journal() { expect Journal.add(record) == :added }
  simulate(() => sim.with_crashes(() => {
    with Journal = open_journal() { _ = Journal.add_finding(finding) }
  }))

  with Journal = open_journal() { expect Journal.add_finding(finding) == :stored(finding) }
  Disk.restart(Sim.below(9))
  with Journal = open_journal() {
    expect Journal.read_date(finding.date) == :records([record], [finding])
  }
}

// Records attempts, and a finding for all but the second, until a write isn't confirmed.
fn write_attempts() {
  with Journal = open_journal() {
    for attempt in 1..=3 {
      if Journal.add(record_of("loan", attempt, :submitting(sample_transfer()))) is :down(_) {
        return
      }

      if attempt != 2 { _ = Journal.add_finding(finding_of("loan", attempt)) }
    }
  }
}

fn expect_no_damage() {
  with Journal = open_journal() {
    expect Journal.read_sweep("loan", monday) is :records(..)
    expect Journal.read_date(monday) is :records(..)
  }
}

// Stands for another process, which makes all its writes just before one of the reader's calls.
type Interloper { calls_left: Int, files: Map<Text, List<u8>> }

fn Interloper.count_call(edit self) {
  if @calls_left == 0 { Fs.files = @files }
  @calls_left -= 1
}

Interloper is Fs {
  forward begin, write, list, list_with_stat, prefetch, mkdir, mkdir_above, rename, remove

  fn read(edit self, place: system.At, max_bytes: Int) -> Fs.read {
    @count_call()
    Fs.read(place, max_bytes)
  }

  fn stat_path(edit self, place: system.At) -> Fs.stat_path {
    @count_call()
    Fs.stat_path(place)
  }
}

test "a journal that's written at any point in a read isn't called damaged" {
  io.make_folders("journal")
  write_attempts()
  files = copy Fs.files
  Fs.files.clear()
  with Fs = Interloper { calls_left: each(0..16), files } { expect_no_damage() }
}

// A listing is made in parts, and may miss a file that's added or replaced meanwhile.
test "a record that a listing missed is read, if a later record or a finding shows it" {
  io.make_folders("journal")
  write_attempts()
  names = io.list_names("journal/2027-03-15")
  missed = each(names[..1], names[1..2], names[2..], names[..])
  Fs.list.answer_next(:ok(names.filter(name => not missed.has(name))))
  with Journal = open_journal() {
    expect Journal.read_date(monday) is :records([_, _, _], [_, _])
  }
}

test "a date whose folder can't be listed isn't taken for an empty one" {
  io.make_folders("journal")
  write_attempts()
  Fs.list.answer_next(:failed(:too_many))
  with Journal = open_journal() { expect Journal.read_date(monday) is :down(_) }
}

test "a power cut doesn't leave a finding without its record, even one that was never confirmed" {
  with Journal = new_journal() {
    Disk.syncs_before_failure = each(0..6)
    _ = Journal.add(record_of("loan", 1, :submitting(sample_transfer())))
    Disk.syncs_before_failure = none
    if Journal.read_sweep("loan", monday) is :records([_], _) {
      expect Journal.add_finding(finding_of("loan", 1)) is :stored(_)
    }
  }

  Disk.restart(each(0..9))
  expect_no_damage()
}
