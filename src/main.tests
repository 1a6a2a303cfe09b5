// These tests run the real main on a fake terminal. Time is simulated, so waiting takes no time.
import sockets { FakeSignals }
import system { FakeDisk, FakeEnv, FakeLog, FakeStdin, FakeStdout }
import unix { FakeTerminal }

fn disk_with_reading() -> FakeDisk {
  var disk = FakeDisk.new()
  disk.files["reading.csv"] = copy "page,left,top,width,height,text\n1,72,72,30,10,Rivers\n".bytes
  disk
}

with Env = FakeEnv { vars: Map(), arguments: ["reading.csv"] },
  Fs, Disk = disk_with_reading(),
  Log = FakeLog.new(),
  Signals = FakeSignals.new(),
  Stdin = FakeStdin { input: [], stays_open: true },
  Stdout, Console = FakeStdout.new(),
  Terminal = FakeTerminal.new()

test "q quits, and the terminal is put back" {
  // If the q were lost, the program would rightly keep running.
  run_as_written()
  Stdin.after(2s, "q")
  expect main() == 0 and Terminal.mode is :normal
  expect Stdout.out.contains("Rivers") and Stdout.out.contains("█")
}

test "Ctrl-C isn't a success" {
  run_as_written()
  Stdin.after(1s, "\x03")
  expect main() == 130
}

test "the terminal is put back after SIGTERM" {
  run_as_written()  // If the signal were lost, the program would rightly keep running.
  Signals.after(1s, :term)
  _ = main()
  expect Terminal.mode is :normal and Signals.exit_signal == :term
}

test "it says so if there's no terminal" {
  Terminal.attached = false
  expect main() == 1 and Log.lines.any(line => line.contains("can't use the terminal"))
}

test "a damaged file is refused before the screen is taken over" {
  run_as_written()
  Fs.files["reading.csv"] = copy "page,left,top,width,height,text\n1,72,x,30,10,Rivers\n".bytes
  expect main() == 1 and Stdout.out.is_empty()
  expect Log.lines.any(line => line.contains("reading.csv") and line.contains("line 2"))
}

test "a row with bad numbers has the file refused, though its text is blank" {
  run_as_written()
  rows = "page,left,top,width,height,text\n1,72,100,30,10,Rivers\n1,105,100,0,0,\n"
  Fs.files["reading.csv"] = copy rows.bytes
  expect main() == 1 and Log.lines.any(line => line.contains("line 3") and line.contains("height"))
}

test "it says so if the file is missing" {
  run_as_written()
  Fs.files.clear()
  expect main() == 1 and Log.lines.any(line => line.contains("no such file"))
}

test "it can't save without a home folder" {
  run_as_written()
  Stdin.after(1s, "q")
  expect main() == 0 and Log.lines.any(line => line.contains("your place wasn't saved"))
  expect Fs.files.size == 1
}
