// A journal that keeps each record as a JSON file, in a subfolder for its date.

part of sweeps

Record is Json { is_saved = true }

pub type FolderJournal { folder: grants.Writable }

// Takes a folder that exists and is used for nothing else, as in `grants.writable("journal")`.
pub fn FolderJournal.new(take folder: grants.Writable) -> FolderJournal { FolderJournal { folder } }

pub FolderJournal is Journal {
  fn read_sweep(self, rule: Str, date: Date) -> Journal.read_sweep uses files.read {
    :records(@load_sweep(rule, date) catch e { return :down("{e}") })
  }

  fn read_date(self, date: Date) -> Journal.read_date uses files.read {
    :records(@load_date(date) catch e { return :down("{e}") })
  }

  fn add(self, record: Record) -> Journal.add uses files {
    // `make_folders` would also make the journal's own folder again, empty.
    @check_present() catch e { return :down("{e}") }
    @folder.make_folders("{record.date}") catch e { return :down("{e}") }
    @folder.save_new(record.file_name(), json.encode(record)) catch e {
      return if e.reason is :exists { :taken } else { :down("{e}") }
    }

    :added
  }

  fn update(self, record: Record) -> Journal.update uses files {
    @folder.save(record.file_name(), json.encode(record)) catch e { return :down("{e}") }
    :updated
  }
}

// A rule's name is hashed, since it may be long, hold a slash, or differ from another only by case.
fn file_name(rule: Str, date: Date, attempt: AttemptNumber) -> Text {
  "{date}/{codec.hex(sha256.sha256(rule))}-{attempt}.json"
}

fn Record.file_name(self) -> Text { file_name(@rule, @date, @attempt) }

data DamagedFile { name: Text, reason: Text }

DamagedFile is Shown {
  fn text(self) -> Text { "{@name} is damaged: {@reason}" }
}

fn FolderJournal.load(self, name: Str) -> Record {
  contents = @folder.readable.read(name)
  json.decode_saved<Record>(contents) catch e { fail DamagedFile { name, reason: "{e}" } }
}

// A journal that has gone, as when its disk isn't mounted, mustn't be taken for an empty one.
// `exists` would be true of a link that leads nowhere.
fn FolderJournal.check_present(self) {
  if @folder.readable.stat(".") is none { fail io.Error { path: ".", reason: :missing } }
}

fn FolderJournal.load_sweep(self, rule: Str, date: Date) -> List<Record> {
  @check_present()

  // Attempts are numbered from 1, with no gaps.
  var records = List<Record>()
  loop {
    name = file_name(rule, date, records.size + 1)
    record = @load(name) catch io.Error { reason: :missing, .. } {
      // A longer gap goes unseen, since listing a busy date's folder for each read is too slow.
      if @folder.readable.exists(file_name(rule, date, records.size + 2)) {
        fail DamagedFile { name, reason: "it has been removed" }
      }

      return records
    }

    records.push(record)
  }
}

fn FolderJournal.load_date(self, date: Date) -> List<Record> {
  @check_present()
  if not @folder.readable.exists("{date}") { return [] }

  // A save that's under way, or that was cut off, has a hidden file.
  @folder.readable.list_names("{date}")
    .filter(name => not name.starts_with("."))
    .map(name => @load("{date}/{name}"))
}
