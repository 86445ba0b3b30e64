import sim
import system { FakeDisk, FakeEnv, FakeStdout }

with Env = FakeEnv { arguments: ["journal"] }, Fs, Disk, FileInfo, FileControl = FakeDisk.new()

fn run_demo() -> Text {
  var stdout = FakeStdout.new()
  code = with Console = edit stdout { main() }
  expect code == 0
  stdout.out.utf8_lossy()
}

test "London is swept once, Tokyo is missed, and New York is left alone" {
  sim.set_max_delay(0ms)
  io.make_folders("journal")
  first = run_demo()
  expect first.ends_with("""
    2027-03-01 London to pool: swept 250000 minor units of GBP, as LDN-3 (3 attempts)
    2027-03-01 Tokyo to pool: MISSED: down for maintenance (4 attempts)

    """)
  expect not first.contains("New York to pool")
  expect not run_demo().contains("sent London")
}

test "it stops if the journal's folder is missing" {
  expect main() == 1
  expect not io.exists("journal")
}
