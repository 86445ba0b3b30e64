// Files that earlier versions wrote still open. A version that named or read its files differently
// would repeat the day's sweeps.

import io
import sweeps { Journal, Record, Sweep, with_scheduler }
import system { FakeDisk }
import ../helpers { date, sample_transfer }
import ./desk { Plan, at, loan, march, record_of, report, run, run_and_report, senior_loan }
import ./fake_bank { BankApi, FakeBank, sent }
import ./journal_files { file_of, new_journal, open_journal, overwrite }

with BankApi = FakeBank {}, Fs, Disk, FileInfo, FileControl = FakeDisk.new()

test "a record that the first version saved is still found" {
  io.make_folders("journal/2027-03-01")
  io.save(
    "journal/2027-03-01/6f31304cdfd0a3a6362bffbc6dc4f33ecb20221b84f79cf0137b7dc0f5d3a616-1.json",
    first_version_record,
  )

  with Journal = open_journal() {
    record = Record {
      ..record_of("daily", 1, :settled(sample_transfer(), :accepted("ok"))),
      date: date("2027-03-01"),
      at: march("01 16:30:00.000001"),
    }

    expect Journal.read_sweep("daily", record.date) == :records([record], [])
    expect Journal.add(record) == :taken
  }
}

test "an unconfirmed sweep that the first version saved takes a finding" {
  io.make_folders("journal/2027-03-01")
  io.save(
    "journal/2027-03-01/6f31304cdfd0a3a6362bffbc6dc4f33ecb20221b84f79cf0137b7dc0f5d3a616-1.json",
    first_version_record.replace("accepted", "abandoned"),
  )

  with Journal = open_journal() {
    with_scheduler(scheduler => {
      scheduler.record_finding("daily", date("2027-03-01"), 1, "desk 1", :executed("REF1"))
    })

    daily = Plan { ..loan, name: "daily" }
    run([daily], "01 17:00:00")
    expect report([daily], date("2027-03-01"))
      is [Sweep { attempts: 1, status: :swept(_, "REF1"), findings: [_], .. }]
  }

  expect BankApi.received.is_empty()
}

const first_version_record: [u8] = embed "old_journals/first_version_record.json"

// "term loan", formerly "loan", got no answer, and was then found executed.
const renamed_record: [u8] = embed "old_journals/renamed_record.json"
const renamed_link: [u8] = embed "old_journals/renamed_link.json"
const renamed_finding: [u8] = embed "old_journals/renamed_finding.json"

test "a link and a finding that were saved still count for a rule without the oldest name" {
  with Journal = new_journal() {
    overwrite(file_of("loan", 1), renamed_record)
    overwrite(file_of("term loan", 1), renamed_link)
    overwrite(file_of("loan", 1, "2027-03-15-findings"), renamed_finding)
    at("15 16:35:00")
    expect run_and_report([senior_loan])
      is [Sweep { rule: "senior loan", attempts: 1, status: :swept(_, "REF1"), .. }]
  }

  expect sent() == []
}
