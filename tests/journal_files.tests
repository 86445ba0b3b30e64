// Helpers for the tests of the folder journal, which is in "journal" on a fake disk.

import codec
import grants
import io
import sha256
import sweeps { Finding, FolderJournal, Journal, Sweep }
import system { FakeDisk }
import ./desk { loan, march, monday, never_arrived, run_and_report }

// This only lets the functions below reach the fields of the FakeDisk that their test provides.
with Fs, Disk, FileInfo, FileControl = FakeDisk.new()

pub fn open_journal() -> FolderJournal { FolderJournal(grants.writable("journal")) }

pub fn new_journal() -> FolderJournal {
  io.make_folders("journal")
  open_journal()
}

// Returns a file's name within the journal.
pub fn file_of(rule: Str, attempt: Int, folder: Str = "2027-03-15") -> Text {
  "{folder}/{codec.hex(sha256.sha256(rule))}-{attempt}.json"
}

pub fn contents_of(file: Str) -> List<u8> { Fs.files["journal/{file}"] }
pub fn remove(file: Str) { _ = Fs.files.swap_remove("journal/{file}") }
pub fn overwrite(file: Str, contents: [u8]) { Fs.files["journal/{file}"] = copy contents }

pub fn finding_of(rule: Str, attempt: Int) -> Finding {
  Finding {
    rule,
    date: monday,
    attempt,
    verdict: never_arrived,
    recorded_by: "desk 1",
    at: march("15 16:40:00.000001"),
  }
}

// Stands for a process that runs "loan" until the cutoff, and then reports.
pub fn run_loan_in_folder() -> List<Sweep> {
  with Journal = open_journal() { run_and_report([loan]) }
}
