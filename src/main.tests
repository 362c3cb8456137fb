// These tests run the real main on a fake terminal. Time is simulated, so waiting takes no time.
import sockets { FakeSignals }
import system { FakeDisk, FakeEnv, FakeLog, FakeStdin, FakeStdout }
import unix { FakeTerminal }

fn disk_with_font() -> FakeDisk {
  var disk = FakeDisk.new()
  for (name, entry) in [
    ("metainfo", "<key>formatVersion</key><integer>3</integer>"),
    ("kerning", "<key>Thorn</key><dict><key>o</key><integer>-80</integer></dict>"),
  ] {
    disk.files["A.ufo/{name}.plist"] = "<plist><dict>{entry}</dict></plist>".into_bytes()
  }

  disk
}

with Env = FakeEnv { vars: Map(), arguments: ["A.ufo"] },
  Fs, Disk, FileInfo, FileControl = disk_with_font(),
  Log = FakeLog.new(),
  Signals = FakeSignals.new(),
  Stdin = FakeStdin { input: [], stays_open: true },
  Stdout, Console = FakeStdout.new(),
  Terminal = FakeTerminal.new()

test "q quits, and the terminal is put back" {
  // If the q were lost, the program would rightly keep running.
  run_as_written()
  Stdin.after(2s, "q")
  expect main() == 0 and Terminal.mode is :normal
  expect Stdout.out.contains("Thorn")
}

test "Ctrl-C isn't a success" {
  run_as_written()
  Stdin.after(1s, "\x03")
  expect main() == 130
}

test "the terminal is put back after SIGTERM" {
  run_as_written()  // If the signal were lost, the program would rightly keep running.
  Signals.after(1s, :term)
  _ = main()
  expect Terminal.mode is :normal and Signals.exit_signal == :term
}

test "it says so if there's no terminal" {
  Terminal.attached = false
  expect main() == 1 and Log.lines.any(line => line.contains("can't use the terminal"))
}

test "a damaged font is reported with its line, and nothing is drawn" {
  Fs.files["A.ufo/kerning.plist"] = copy "<plist>\n<dict>".bytes
  expect main() == 1 and Stdout.out.is_empty()
  expect Log.lines == ["kerning: A.ufo/kerning.plist:2: <dict> is never closed"]
}

test "a font has to be named, and has to exist" {
  Env.arguments = []
  expect main() == 2
  Env.arguments = ["B.ufo"]
  expect main() == 1 and Log.lines.last() == "kerning: B.ufo: no such file or folder"
}
