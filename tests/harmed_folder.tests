// What runs, reports and the list to chase make of a folder journal whose files have been damaged,
// misplaced or lost.

import clock { FakeClock }
import file_details
import io
import sweeps { Finding, Journal, JournalUnreadable, Record, State, Sweep }
import system { FakeDisk, FakeLog }
import tasks
import time { Date }
import ../helpers { sample_transfer }
import ./desk {
  at, bare_term_loan, begin, find, friday, loan, monday, record_of, report, rest, run, term_loan,
  to_chase,
}
import ./fake_bank { BankApi, FakeBank, busy, no_answer, sent }
import ./journal_files {
  contents_of, file_of, finding_of, new_journal, open_journal, overwrite, remove,
  run_loan_in_folder,
}

with Clock = FakeClock.new(), BankApi = FakeBank {}, Log = FakeLog {}
with Fs, Disk, FileInfo, FileControl = FakeDisk.new()

fn expect_fault_in(file: Str, date: Date = monday) {
  expect report([loan], date) fails JournalUnreadable { reason } and reason.contains(file)
  expect to_chase(date, date) fails JournalUnreadable { reason } and reason.contains(file)
}

test "Friday's record in Monday's place is a fault, and doesn't repeat the sweep" {
  with Journal = new_journal() {
    BankApi.answers.extend([busy])
    at("12 16:00:00")
    run([loan], "12 16:30:01")
    begin([])
    run([loan], "15 16:35:00")

    file = file_of("loan", 1)
    right = contents_of(file)
    overwrite(file, contents_of(file_of("loan", 1, "2027-03-12")))
    run([loan], "15 17:00:00")
    expect sent() == ["12 16:30:00 loan 500", "15 16:30:00 loan 500"]
    expect Log.lines.any(line => line.contains(file))
    expect_fault_in(file)

    overwrite(file, right)
    expect report([loan]) is [Sweep { rule: "loan", attempts: 1, status: :swept(..), .. }]
  }
}

test "a spare copy of a record isn't a second attempt" {
  with Journal = new_journal() {
    begin([no_answer])
    run([loan], "15 16:35:00")
    overwrite("{file_of("loan", 1)}.bak", contents_of(file_of("loan", 1)))
    expect report([loan]) is [Sweep { attempts: 1, status: :unconfirmed(..), .. }]
    expect to_chase(monday, monday).size == 1
  }
}

data Place { rule: Text, day: Int, attempt: Int, is_finding: Bool }

fn Place.date(self) -> Date { Date { ..monday, day: @day } }

fn Place.file(self) -> Text {
  file_of(@rule, @attempt, if @is_finding { "{@date()}-findings" } else { "{@date()}" })
}

fn Place.finding(self) -> Finding { Finding { ..finding_of(@rule, @attempt), date: @date() } }

// Gives each of these sweeps this many attempts, with a finding for each. Returns all their places.
fn fill(rules: [Text], days: [Int], attempts: Int) -> List<Place> {
  var places = List<Place>()
  for rule in rules {
    for day in days {
      for attempt in 1..=attempts {
        place = Place { rule, day, attempt, is_finding: false }
        state = State.settled(sample_transfer(), no_answer)
        _ = Journal.add(Record { rule, date: place.date(), attempt, at: Clock.now(), state })
        _ = Journal.add_finding(place.finding())
        places.extend([place, Place { ..place, is_finding: true }])
      }
    }
  }

  places
}

test "any file that's copied to another's place is a fault, for all that reads it" {
  with Journal = new_journal() {
    places = fill(["loan", "fees"], [12, 15], 2)
    target = places[each(0..places.size)]
    file = target.file()
    for source in places.filter(place => place != target) {
      overwrite(file, contents_of(source.file()))
      expect Journal.read_sweep(target.rule, target.date()) is :down(why) and why.contains(file)
      expect_fault_in(file, target.date())
      if target.is_finding {
        expect Journal.add_finding(target.finding()) is :down(reason) and reason.contains(file)
      }
    }
  }
}

test "a file with any other kind of name changes nothing, whatever it holds" {
  with Journal = new_journal() {
    original = fill(["loan"], [15], 1)[each(0, 1)].file()
    before = Journal.read_date(monday)
    (folder, name) = (original[..original.size - 72], original[original.size - 71..])
    hash = name[..64]
    contents = if each(false, true) { contents_of(original) } else { [] }
    for stray in [
      "{name}.bak",
      "{name}~",
      "{name}.json",
      "copy of {name}",
      "{hash}-1 (1).json",
      "Thumbs.db",
      "{hash}-1.JSON",
      "{hash.upper_ascii()}-1.json",
      "{hash[1..]}-1.json",
      "0{name}",
      "-1.json",
      "{hash}-01.json",
      "{hash}-+1.json",
      "{hash}--1.json",
      "{hash}-0.json",
      "{hash}-.json",
      "{hash}-1",
      "{hash}.json",
      "{hash}-{"9".repeat(30)}.json",
      "{"é".repeat(32)}-1.json",
      "old/{name}",
    ] {
      overwrite("{folder}/{stray}", contents)
      expect Journal.read_date(monday) == before
    }
  }
}

// Removes one of Monday's records, and puts it back once the cutoff has passed.
fn expect_loss_is_noticed(attempt: Int) {
  file = file_of("loan", attempt)
  (contents, reported, chased) = (contents_of(file), report([loan]), to_chase(monday, monday))
  for time in ["15 16:45:00", "15 17:00:00"] {
    at(time)
    remove(file)
    expect_fault_in(file)
    overwrite(file, contents)
    if time == "15 16:45:00" { expect report([loan]) == reported }
    expect to_chase(monday, monday) == chased
  }
}

test "a sweep that was found executed isn't reported as missed when its record is lost" {
  with Journal = new_journal() {
    begin([no_answer])
    run([loan], "15 16:40:00")
    find("loan", 1, :executed("REF1"))
    expect_loss_is_noticed(1)
    expect report([loan]) is [Sweep { attempts: 1, status: :swept(_, "REF1"), .. }]
  }
}

test "a sweep that has lost the second of four records isn't reported as having three" {
  with Journal = new_journal() {
    begin([busy, busy, busy, busy])
    run([loan], "15 16:31:00")
    expect_loss_is_noticed(2)
    expect report([loan]) == [Sweep { rule: "loan", attempts: 4, status: :missed("busy") }]
  }
}

test "whichever files are lost, a date is read only if none of the rest shows a lost record" (
  is_kept: [Bool; 8],
) {
  with Journal = new_journal() {
    _ = fill(["fees"], [15], 4)
    var kept = List<Place>(), lost = List<Place>()
    for index, place in fill(["loan"], [15], 4) {
      if is_kept[index] { kept.push(place) } else { lost.push(place) }
    }

    for place in lost { remove(place.file()) }
    missed =
      lost.filter(gone => not gone.is_finding and kept.any(place => place.attempt >= gone.attempt))

    if Journal.read_date(monday) is :down(reason) {
      expect missed.any(place => reason.contains(place.file()))
    } else {
      expect missed.is_empty() and Journal.read_sweep("loan", monday) is :records(..)
    }
  }
}

test "a lost record that a link leads to is a fault, and doesn't repeat the sweep" {
  with Journal = new_journal() {
    begin([])
    run([term_loan], "15 16:40:00")
    remove(file_of("loan", 1))
    run([each(term_loan, bare_term_loan)], "15 17:00:00")
    expect sent() == ["15 16:30:00 term loan 500"]
    expect_fault_in(file_of("loan", 1))
  }
}

test "a record that was lost on Friday stops Monday's surplus until it's back, and nothing else" {
  with Journal = new_journal() {
    BankApi.answers = [busy, busy]
    BankApi.stated_balance = 4500
    at("12 16:00:00")
    run([loan], "12 16:30:06")
    file = file_of("loan", 1, "2027-03-12")
    contents = contents_of(file)
    remove(file)

    begin([])
    run([loan, rest], "15 16:40:00")
    expect sent()[2..] == ["15 16:30:00 loan 500"]
    expect report([loan, rest])[1] == Sweep { rule: "rest", attempts: 0, status: :pending }
    expect_fault_in(file, friday)

    overwrite(file, contents)
    run([loan, rest])
    expect sent()[3..] == ["15 16:40:00 rest 3500"]
  }
}

test "a record that can't be opened isn't taken for one that's absent" {
  with Journal = new_journal() {
    record = record_of("loan", 1, :no_surplus)
    expect Journal.add(record) == :added
    for name in io.list_names("journal/2027-03-15") {
      io.remove("journal/2027-03-15/{name}")
      io.make_folders("journal/2027-03-15/{name}")
    }

    expect Journal.read_sweep("loan", record.date) is :down(_)
  }
}

test "a damaged record stops its sweep and its report" {
  with Journal = new_journal() { _ = Journal.add(record_of("loan", 1, :no_surplus)) }
  for _, edit contents in Fs.files { contents.truncate(10) }

  at("15 16:59:50")
  expect run_loan_in_folder() fails JournalUnreadable { .. }
  expect BankApi.received.is_empty()
}

test "removing a refusal's record doesn't hide the acceptance that followed it" {
  io.make_folders("journal")
  BankApi.answers = [busy]
  at("15 16:59:00")
  tasks.limit_waits(20s, () => _ = run_loan_in_folder()) catch _ {}
  remove(file_of("loan", 1))

  expect run_loan_in_folder() fails JournalUnreadable { reason } and reason.contains("-1.json")
  expect BankApi.executed.size == 1
}

type Harm = removed | cut_short | emptied

test "harm to any one of a sweep's earlier records is a fault, and not a shorter history" {
  io.make_folders("journal")
  count = each(2..=4)
  with Journal = open_journal() {
    for attempt in 1..=count {
      expect Journal.add(record_of("loan", attempt, :no_balance("offline"))) == :added
    }

    file = file_of("loan", each(1..count))
    match each(Harm.all) {
      :removed => remove(file)
      :cut_short => overwrite(file, contents_of(file).first_items(40))
      :emptied => overwrite(file, "")
    }

    expect Journal.read_sweep("loan", monday) is :down(_)
  }
}

test "a damaged finding is a fault, and not an attempt with no finding" {
  with Journal = new_journal() {
    finding = finding_of("loan", 1)
    expect Journal.add(record_of("loan", 1, :submitting(sample_transfer()))) == :added
    expect Journal.add_finding(finding) is :stored(_)
    for name in io.list_names("journal/2027-03-15-findings") {
      io.save("journal/2027-03-15-findings/{name}", each("", "\{}"))
    }

    expect Journal.read_sweep("loan", finding.date) is :down(_)
    expect Journal.read_date(finding.date) is :down(_)
    expect Journal.add_finding(finding) is :down(_)
  }
}

test "a finding whose record has been removed isn't left for a new attempt" {
  with Journal = new_journal() {
    expect Journal.add(record_of("loan", 1, :submitting(sample_transfer()))) == :added
    expect Journal.add_finding(finding_of("loan", 1)) is :stored(_)
    remove(file_of("loan", 1))
    expect Journal.read_sweep("loan", monday) is :down(_)
  }
}

test "without its folder, nothing is submitted or reported as missed" {
  at("15 16:59:50")
  expect run_loan_in_folder() fails JournalUnreadable { .. }
  expect BankApi.received.is_empty()
}

test "a link to a folder that has gone isn't taken for an empty journal" {
  io.make_folders("disk/journal")
  file_details.make_symlink("disk/journal", "journal")
  at("15 16:59:50")
  expect run_loan_in_folder() is [Sweep { status: :swept(..), .. }]

  io.rename("disk", "unmounted")
  expect run_loan_in_folder() fails JournalUnreadable { .. }
  with Journal = open_journal() { expect Journal.read_sweep("loan", monday) is :down(_) }
}

test "a folder that goes after a sweep's records were read isn't made again" {
  with Journal = new_journal() {
    record = record_of("loan", 1, :no_surplus)
    expect Journal.read_sweep("loan", record.date) == :records([], [])
    io.rename("journal", "unmounted")
    expect Journal.read_sweep("loan", record.date) is :down(_)
    expect Journal.add(record) is :down(_)
    expect Journal.update(record) is :down(_)
    expect Journal.add_finding(finding_of("loan", 1)) is :down(_)
  }

  expect not io.exists("journal")
}
