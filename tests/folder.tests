import file_details
import grants
import io
import sim
import sweeps {
  Finding, FolderJournal, Journal, JournalUnreadable, Record, State, Sweep, with_scheduler,
}
import system { FakeDisk, Fs }
import tasks
import ../helpers { date, london, sample_rule, sample_transfer, utc, wait_until }
import ./fake_bank { BankApi, FakeBank, busy, send }

with BankApi = FakeBank {}, Fs, Disk, FileInfo, FileControl = FakeDisk.new()

fn open_journal() -> FolderJournal { FolderJournal(grants.writable("journal")) }

fn record_of(rule: Str, attempt: Int, take state: State) -> Record {
  Record { rule, date: date("2027-03-01"), attempt, at: utc("2027-03-01 16:30:00.000001"), state }
}

fn finding_of(rule: Str, attempt: Int) -> Finding {
  Finding {
    rule,
    date: date("2027-03-01"),
    attempt,
    verdict: :not_executed("never arrived"),
    recorded_by: "desk 1",
    at: utc("2027-03-01 16:40:00.000001"),
  }
}

test "records read back as they were stored" (states: List<State>) {
  io.make_folders("journal")
  with Journal = open_journal() {
    var stored = List<Record>()
    for index, state in states.first_items(4) {
      // A link that leads nowhere is damage.
      record =
        record_of("daily", index + 1, if state is :link(..) { :link("daily", 1) } else { state })
      expect Journal.add(Record { ..record, state: :submitting(sample_transfer()) }) == :added
      expect Journal.add(record) == :taken
      expect Journal.update(record) == :updated
      stored.push(record)
    }

    expect Journal.read_sweep("daily", date("2027-03-01")) == :records(stored, [])
    expect Journal.read_date(date("2027-03-01")) is :records(all, [])
      and all.sorted_by(record => record.attempt) == stored
    expect Journal.read_date(date("2027-03-02")) == :records([], [])
  }
}

test "an attempt keeps its first finding, whatever is stored afterward" {
  io.make_folders("journal")
  with Journal = open_journal() {
    records = [1, 2].map(attempt => record_of("daily", attempt, :submitting(sample_transfer())))
    for record in records { expect Journal.add(record) == :added }

    first = finding_of("daily", each(1, 2))
    expect Journal.add_finding(first) == :stored(first)
    expect Journal.add_finding(Finding { ..first, verdict: :executed("REF1") }) == :stored(first)
    for record in records { expect Journal.update(record) == :updated }

    expect Journal.read_sweep("daily", first.date) == :records(records, [first])
    expect Journal.read_date(first.date) is :records([_, _], [found]) and found == first
    expect Journal.read_sweep("other", first.date) == :records([], [])
    expect Journal.read_date(date("2027-03-02")) == :records([], [])

    // Earlier versions take every file there for a record.
    expect io.list_names("journal/2027-03-01").size == 2
  }
}

test "any text can name a rule" {
  io.make_folders("journal")
  with Journal = open_journal() {
    for name in ["", "gbp", "GBP", "../up", ".hidden", "東京", "x".repeat(1000)] {
      record = record_of(name, 1, :no_surplus)
      expect Journal.add(record) == :added
      expect Journal.read_sweep(name, record.date) == :records([record], [])
    }
  }
}

// If a later version named or read its files differently, it would repeat the day's sweeps.
test "a record that the first version saved is still found" {
  io.make_folders("journal/2027-03-01")
  io.save(
    "journal/2027-03-01/6f31304cdfd0a3a6362bffbc6dc4f33ecb20221b84f79cf0137b7dc0f5d3a616-1.json",
    first_version_record,
  )

  with Journal = open_journal() {
    record = record_of("daily", 1, :settled(sample_transfer(), :accepted("ok")))
    expect Journal.read_sweep("daily", record.date) == :records([record], [])
    expect Journal.add(record) == :taken
  }
}

test "an unconfirmed sweep that the first version saved takes a finding" {
  io.make_folders("journal/2027-03-01")
  io.save(
    "journal/2027-03-01/6f31304cdfd0a3a6362bffbc6dc4f33ecb20221b84f79cf0137b7dc0f5d3a616-1.json",
    first_version_record.replace("accepted", "abandoned"),
  )

  with Journal = open_journal() {
    with_scheduler(scheduler => {
      scheduler.record_finding("daily", date("2027-03-01"), 1, "desk 1", :executed("REF1"))
    })
  }

  expect run_and_report() is [Sweep { attempts: 1, status: :swept(_, "REF1"), findings: [_], .. }]
  expect BankApi.received.is_empty()
}

const first_version_record: [u8] = embed "first_version_record.json"

test "a record that can't be opened isn't taken for one that's absent" {
  io.make_folders("journal")
  with Journal = open_journal() {
    record = record_of("daily", 1, :no_surplus)
    expect Journal.add(record) == :added
    for name in io.list_names("journal/2027-03-01") {
      io.remove("journal/2027-03-01/{name}")
      io.make_folders("journal/2027-03-01/{name}")
    }

    expect Journal.read_sweep("daily", record.date) is :down(_)
  }
}

// Stands for a process that runs until the cutoff, and then reports.
fn run_and_report() -> List<Sweep> {
  with Journal = open_journal() {
    with_scheduler(scheduler => {
      scheduler.put_bank(london())
      scheduler.put_rule(sample_rule("daily", send))
      scheduler.run_until(utc("2027-03-01 17:00:00"))
      scheduler.report(date("2027-03-01"))
    })
  }
}

test "a damaged record stops its sweep and its report" {
  io.make_folders("journal")
  with Journal = open_journal() { _ = Journal.add(record_of("daily", 1, :no_surplus)) }
  for _, edit contents in Fs.files { contents.truncate(10) }

  wait_until("2027-03-01 16:59:50")
  expect run_and_report() fails JournalUnreadable { .. }
  expect BankApi.received.is_empty()
}

fn path_of_attempt(attempt: Int) -> Path {
  name = io.list_names("journal/2027-03-01").first_where(name => name.ends_with("-{attempt}.json"))
  "journal/2027-03-01/{name else panic("there's no such record")}"
}

test "removing a refusal's record doesn't hide the acceptance that followed it" {
  io.make_folders("journal")
  BankApi.answers = [busy]
  wait_until("2027-03-01 16:59:00")
  tasks.limit_waits(20s, () => _ = run_and_report()) catch _ {}
  io.remove(path_of_attempt(1))

  expect run_and_report() fails JournalUnreadable { reason } and reason.contains("-1.json")
  expect BankApi.executed.size == 1
}

type Harm = removed | cut_short | emptied

test "harm to any one of a sweep's earlier records is a fault, and not a shorter history" {
  io.make_folders("journal")
  count = each(2..=4)
  with Journal = open_journal() {
    for attempt in 1..=count {
      expect Journal.add(record_of("daily", attempt, :no_balance("offline"))) == :added
    }

    path = path_of_attempt(each(1..count))
    match each(Harm.all) {
      :removed => io.remove(path)
      :cut_short => io.save(path, io.read(path).first_items(40))
      :emptied => io.save(path, "")
    }

    expect Journal.read_sweep("daily", date("2027-03-01")) is :down(_)
  }
}

test "a damaged finding is a fault, and not an attempt with no finding" {
  io.make_folders("journal")
  with Journal = open_journal() {
    finding = finding_of("daily", 1)
    expect Journal.add(record_of("daily", 1, :submitting(sample_transfer()))) == :added
    expect Journal.add_finding(finding) is :stored(_)
    for name in io.list_names("journal/2027-03-01-findings") {
      io.save("journal/2027-03-01-findings/{name}", each("", "\{}"))
    }

    expect Journal.read_sweep("daily", finding.date) is :down(_)
    expect Journal.read_date(finding.date) is :down(_)
    expect Journal.add_finding(finding) is :down(_)
  }
}

test "a finding whose record has been removed isn't left for a new attempt" {
  io.make_folders("journal")
  with Journal = open_journal() {
    expect Journal.add(record_of("daily", 1, :submitting(sample_transfer()))) == :added
    expect Journal.add_finding(finding_of("daily", 1)) is :stored(_)
    io.remove(path_of_attempt(1))
    expect Journal.read_sweep("daily", date("2027-03-01")) is :down(_)
  }
}

test "without its folder, nothing is submitted or reported as missed" {
  wait_until("2027-03-01 16:59:50")
  expect run_and_report() fails JournalUnreadable { .. }
  expect BankApi.received.is_empty()
}

test "a link to a folder that has gone isn't taken for an empty journal" {
  io.make_folders("disk/journal")
  file_details.make_symlink("disk/journal", "journal")
  wait_until("2027-03-01 16:59:50")
  expect run_and_report() is [Sweep { status: :swept(..), .. }]

  io.rename("disk", "unmounted")
  expect run_and_report() fails JournalUnreadable { .. }
  with Journal = open_journal() {
    expect Journal.read_sweep("daily", date("2027-03-01")) is :down(_)
  }
}

test "a folder that goes after a sweep's records were read isn't made again" {
  io.make_folders("journal")
  with Journal = open_journal() {
    record = record_of("daily", 1, :no_surplus)
    expect Journal.read_sweep("daily", record.date) == :records([], [])
    io.rename("journal", "unmounted")
    expect Journal.read_sweep("daily", record.date) is :down(_)
    expect Journal.add(record) is :down(_)
    expect Journal.update(record) is :down(_)
    expect Journal.add_finding(finding_of("daily", 1)) is :down(_)
  }

  expect not io.exists("journal")
}

test "a bad disk, a crash or a power cut never repeats a sweep" {
  io.make_folders("journal")
  BankApi.answers = [busy]
  wait_until("2027-03-01 16:59:00")
  simulate(
    () => sim.with_crashes(() => tasks.limit_waits(20s, () => _ = run_and_report()) catch _ {})
  )

  Disk.restart(Sim.below(9))
  _ = run_and_report()

  // By now, an attempt that has no outcome is no longer under way.
  _ = tasks.sleep(6m)
  [sweep] = run_and_report() else panic("there's one rule")
  match sweep.status {
    :swept(..) => expect BankApi.executed.size == 1
    :unconfirmed(..) => expect BankApi.executed.size <= 1
    else => expect sweep.status is :missed(_) and BankApi.executed.is_empty()
  }
}

test "a finding that's confirmed, even at a second try, survives a power cut" {
  io.make_folders("journal")
  (record, finding) =
    (record_of("daily", 1, :submitting(sample_transfer())), finding_of("daily", 1))
  with Journal = open_journal() { expect Journal.add(record) == :added }
  simulate(() => sim.with_crashes(() => {
    with Journal = open_journal() { _ = Journal.add_finding(finding) }
  }))

  with Journal = open_journal() { expect Journal.add_finding(finding) == :stored(finding) }
  Disk.restart(Sim.below(9))
  with Journal = open_journal() {
    expect Journal.read_date(finding.date) == :records([record], [finding])
  }
}

// Records attempts, and a finding for all but the second, until a write isn't confirmed.
fn write_attempts() {
  with Journal = open_journal() {
    for attempt in 1..=3 {
      if Journal.add(record_of("daily", attempt, :submitting(sample_transfer()))) is :down(_) {
        return
      }

      if attempt != 2 { _ = Journal.add_finding(finding_of("daily", attempt)) }
    }
  }
}

fn expect_no_damage() {
  with Journal = open_journal() {
    expect Journal.read_sweep("daily", date("2027-03-01")) is :records(..)
    expect Journal.read_date(date("2027-03-01")) is :records(..)
  }
}

// Stands for another process, which makes all its writes just before one of the reader's calls.
type Interloper { calls_left: Int, files: Map<Text, List<u8>> }

fn Interloper.count_call(edit self) {
  if @calls_left == 0 { Fs.files = @files }
  @calls_left -= 1
}

Interloper is Fs {
  forward begin, write, list, list_with_stat, prefetch, mkdir, mkdir_above, rename, remove

  fn read(edit self, at: system.At, max_bytes: Int) -> Fs.read {
    @count_call()
    Fs.read(at, max_bytes)
  }

  fn stat_path(edit self, at: system.At) -> Fs.stat_path {
    @count_call()
    Fs.stat_path(at)
  }
}

test "a journal that's written at any point in a read isn't called damaged" {
  io.make_folders("journal")
  write_attempts()
  files = copy Fs.files
  Fs.files.clear()
  with Fs = Interloper { calls_left: each(0..16), files } { expect_no_damage() }
}

// A listing is made in parts, and may miss a file that's added or replaced meanwhile.
test "a record that a listing missed is read, if a later record or a finding shows it" {
  io.make_folders("journal")
  write_attempts()
  names = io.list_names("journal/2027-03-01")
  missed = each(names[..1], names[1..2], names[2..], names[..])
  Fs.list.answer_next(:ok(names.filter(name => not missed.has(name))))
  with Journal = open_journal() {
    expect Journal.read_date(date("2027-03-01")) is :records([_, _, _], [_, _])
  }
}

test "a power cut doesn't leave a finding without its record, even one that was never confirmed" {
  io.make_folders("journal")
  with Journal = open_journal() {
    Disk.syncs_before_failure = each(0..6)
    _ = Journal.add(record_of("daily", 1, :submitting(sample_transfer())))
    Disk.syncs_before_failure = none
    if Journal.read_sweep("daily", date("2027-03-01")) is :records([_], _) {
      expect Journal.add_finding(finding_of("daily", 1)) is :stored(_)
    }
  }

  Disk.restart(each(0..9))
  expect_no_damage()
}
