// A journal that keeps each record as a JSON file, in a subfolder for its date. The date's
// findings have a subfolder of their own, which versions that don't know of them leave alone.

part of sweeps

Record is Json { is_saved = true }
Finding is Json { is_saved = true }

pub type FolderJournal { folder: grants.Writable }

// Takes a folder that exists and is used for nothing else, as in `grants.writable("journal")`.
pub fn FolderJournal.new(take folder: grants.Writable) -> FolderJournal { FolderJournal { folder } }

pub FolderJournal is Journal {
  fn read_sweep(self, rule: Str, date: Date) -> Journal.read_sweep uses files.read {
    records = @load_sweep(rule, date) catch e { return :down("{e}") }
    :records(records, @load_findings(rule, date, records.size) catch e { return :down("{e}") })
  }

  fn read_date(self, date: Date) -> Journal.read_date uses files.read {
    (records, findings) = @load_date(date) catch e { return :down("{e}") }
    :records(records, findings)
  }

  fn add(self, record: Record) -> Journal.add uses files {
    // `make_folders` would also make the journal's own folder again, empty.
    @check_present() catch e { return :down("{e}") }
    @folder.make_folders("{record.date}") catch e { return :down("{e}") }
    @folder.save_new(record.file_name(), json.encode(record)) catch e {
      return if e.reason is :exists { :taken } else { :down("{e}") }
    }

    :added
  }

  fn update(self, record: Record) -> Journal.update uses files {
    @folder.save(record.file_name(), json.encode(record)) catch e { return :down("{e}") }
    :updated
  }

  fn add_finding(self, finding: Finding) -> Journal.add_finding uses files {
    :stored(@save_finding(finding) catch e { return :down("{e}") })
  }
}

// A rule's name is hashed, since it may be long, hold a slash, or differ from another only by case.
fn RecordKey.file_in(self, folder: Str) -> Text {
  "{folder}/{codec.hex(sha256.sha256(@rule))}-{@attempt}.json"
}

fn RecordKey.record_file(self) -> Text { @file_in("{@date}") }
fn RecordKey.finding_file(self) -> Text { @file_in(findings_folder(@date)) }

// Whether `file_in` could have given a file in a folder this name.
fn is_journal_file(name: Str) -> Bool {
  (hash, some(rest)) = name.cut('-') else return false
  digits = rest.strip_suffix(".json") else return false
  attempt = digits.to_int() else return false
  hash.size == 64
    and hash.bytes.all(byte => byte is '0'..='9' | 'a'..='f')
    and attempt >= 1
    and digits == "{attempt}"
}

fn findings_folder(date: Date) -> Text { "{date}-findings" }

// Has the one place in the journal that its key gives it.
trait Filed { file_name(self) -> Text }

Record is Filed {
  fn file_name(self) -> Text { @key().record_file() }
}

Finding is Filed {
  fn file_name(self) -> Text { @key().finding_file() }
}

data DamagedFile { name: Text, reason: Text }

DamagedFile is Shown {
  fn text(self) -> Text { "{@name} is damaged: {@reason}" }
}

fn FolderJournal.load<T: Filed + Json + Owned>(self, name: Str) -> T {
  contents = @folder.readable.read(name)
  loaded = json.decode_saved<T>(contents) catch e { fail DamagedFile { name, reason: "{e}" } }
  if loaded.file_name() != name {
    fail DamagedFile { name, reason: "it's about another rule, date or attempt" }
  }

  loaded
}

// A journal that has gone, as when its disk isn't mounted, mustn't be taken for an empty one.
// `exists` would be true of a link that leads nowhere.
fn FolderJournal.check_present(self) {
  if @folder.readable.stat(".") is none { fail io.Error { path: ".", reason: :missing } }
}

// Loads a record that another file shows to have been written. It may have been missed only because
// both were written during the read, so it's lost only if it's missing now.
fn FolderJournal.load_expected(self, name: Str) -> Record {
  @load<Record>(name) catch io.Error { reason: :missing, .. } {
    fail DamagedFile { name, reason: "it has been removed" }
  }
}

fn FolderJournal.load_sweep(self, rule: Str, date: Date) -> List<Record> {
  @check_present()

  // Attempts are numbered from 1, with no gaps.
  var records = List<Record>(), key = RecordKey { rule, date, attempt: 1 }
  loop {
    name = key.record_file()
    record = @load<Record>(name) catch io.Error { reason: :missing, .. } {
      // A longer gap goes unseen, since listing a busy date's folder for each read is too slow.
      next = RecordKey { ..key, attempt: key.attempt + 1 }
      is_expected =
        @folder.readable.exists(next.record_file()) or @folder.readable.exists(key.finding_file())
      if not is_expected { return records }
      @load_expected(name)
    }

    // If a link led nowhere, its attempt would be made again.
    if record.target() is some(target) { _ = @load_expected(target.record_file()) }
    records.push(record)
    key.attempt += 1
  }
}

fn FolderJournal.load_date(self, date: Date) -> (List<Record>, List<Finding>) {
  var records = @load_folder<Record>("{date}")
  findings = @load_folder<Finding>(findings_folder(date))

  // Each finding and link has a record, and each record has all those before it.
  var loaded = Set.of(records.map(record => record.key()))
  var expected =
    findings.map(finding => finding.key()) + records.flat_map(record => record.prerequisites())
  while expected.pop() is some(key) {
    if loaded.has(key) { continue }
    record = @load_expected(key.record_file())
    loaded.add(key)
    expected.append(record.prerequisites())
    records.push(record)
  }

  (records, findings)
}

// Returns the key of each record that has to be stored before this one can be.
fn Record.prerequisites(self) -> List<RecordKey> {
  var keys = List<RecordKey>()
  if @attempt > 1 { keys.push(RecordKey { ..@key(), attempt: @attempt - 1 }) }
  if @target() is some(target) { keys.push(target) }
  keys
}

fn FolderJournal.load_findings(self, rule: Str, date: Date, attempts: Size) -> List<Finding> {
  folder = findings_folder(date)
  if attempts == 0 or not @folder.readable.exists(folder) { return [] }

  var findings = List<Finding>()
  for attempt in 1..=attempts {
    name = RecordKey { rule, date, attempt }.file_in(folder)
    findings.push(@load<Finding>(name) catch io.Error { reason: :missing, .. } { continue })
  }

  findings
}

fn FolderJournal.load_folder<T: Filed + Json + Owned>(self, folder: Str) -> List<T> {
  @check_present()
  if not @folder.readable.exists(folder) { return [] }

  // That leaves out spare copies, and the hidden file of a save that's under way or was cut off.
  @folder.readable.list_names(folder)
    .filter(is_journal_file)
    .map(name => @load<T>("{folder}/{name}"))
}

// Returns the finding that the attempt has now, which may be an earlier one.
fn FolderJournal.save_finding(self, finding: Finding) -> Finding {
  @check_present()

  // Its record may not be durable yet, and would seem to have been removed after a power cut.
  @folder.sync_parent(finding.key().record_file())
  @folder.make_folders(findings_folder(finding.date))
  name = finding.file_name()
  @folder.save_new(name, json.encode(finding)) catch io.Error { reason: :exists, .. } {
    // The call that saved it may have failed before it was durable.
    @folder.sync_parent(name)
    return @load<Finding>(name)
  }

  finding
}
