// What runs, reports and the list to chase make of a folder journal that's been harmed by hand.

import clock { FakeClock }
import codec
import grants
import io
import sha256
import sweeps { FolderJournal, Journal, JournalUnreadable, Outcome, Sweep }
import system { FakeDisk, FakeLog }
import time { Date }
import ./desk { FakeTeller, Teller, at, begin, loan, monday, no_answer, report, run, to_chase }

with Clock = FakeClock.new(), Teller = FakeTeller.new(), Log = FakeLog {}
with Fs, Disk, FileInfo, FileControl = FakeDisk.new()

const busy = Outcome.failed("busy")

fn new_journal() -> FolderJournal {
  io.make_folders("journal")
  FolderJournal(grants.writable("journal"))
}

// Returns a file's name within the journal.
fn file_of(rule: Str, attempt: Int, folder: Str = "2027-03-15") -> Text {
  "{folder}/{codec.hex(sha256.sha256(rule))}-{attempt}.json"
}

fn contents_of(file: Str) -> List<u8> { Fs.files["journal/{file}"] }
fn overwrite(file: Str, contents: [u8]) { Fs.files["journal/{file}"] = copy contents }

fn expect_fault_in(file: Str, date: Date = monday) {
  expect report([loan], date) fails JournalUnreadable { reason } and reason.contains(file)
  expect to_chase(date, date) fails JournalUnreadable { reason } and reason.contains(file)
}

test "Friday's record in Monday's place is a fault, and doesn't repeat the sweep" {
  with Journal = new_journal() {
    Teller.answer_with([busy])
    at("12 16:00:00")
    run([loan], "12 16:30:01")
    begin([])
    run([loan], "15 16:35:00")

    file = file_of("loan", 1)
    right = contents_of(file)
    overwrite(file, contents_of(file_of("loan", 1, "2027-03-12")))
    run([loan], "15 17:00:00")
    expect Teller.sent() == ["12 16:30:00 loan 500", "15 16:30:00 loan 500"]
    expect Log.lines.any(line => line.contains(file))
    expect_fault_in(file)

    overwrite(file, right)
    expect report([loan]) is [Sweep { rule: "loan", attempts: 1, status: :swept(..), .. }]
  }
}

test "a spare copy of a record isn't a second attempt" {
  with Journal = new_journal() {
    begin([no_answer])
    run([loan], "15 16:35:00")
    overwrite("{file_of("loan", 1)}.bak", contents_of(file_of("loan", 1)))
    expect report([loan]) is [Sweep { attempts: 1, status: :unconfirmed(..), .. }]
    expect to_chase(monday, monday).size == 1
  }
}
