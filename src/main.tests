// These tests run the real main on a fake terminal. Time is simulated, so waiting takes no time.
import sockets { FakeSignals }
import system { FakeDisk, FakeEnv, FakeLog, FakeStdin, FakeStdout }
import tasks
import unix { FakeTerminal }
import /test/key_codes { ctrl_c }

fn disk_with_notes() -> FakeDisk {
  var disk = FakeDisk.new()
  disk.files["notes/Deploys.md"] = copy "Ask [[Pager]].".bytes
  disk.files["notes/Pager.md"] = copy "Who is awake.".bytes
  disk
}

with Env = FakeEnv { vars: Map(), arguments: ["notes"] },
  Fs, Disk, FileInfo, FileControl = disk_with_notes(),
  Log = FakeLog.new(),
  Signals = FakeSignals.new(),
  Stdin = FakeStdin { input: [], stays_open: true },
  Stdout, Console = FakeStdout.new(),
  Terminal = FakeTerminal.new()

test "q quits, and the terminal is put back" {
  // If the q were lost, the program would rightly keep running.
  run_as_written()
  Stdin.after(2s, "q")
  expect main() == 0 and Terminal.mode is :normal
  expect Stdout.out.contains("Deploys")
}

test "Ctrl-C isn't a success" {
  run_as_written()
  Stdin.after(1s, ctrl_c)
  expect main() == 130
}

test "the terminal is put back after SIGTERM" {
  run_as_written()  // If the signal were lost, the program would rightly keep running.
  Signals.after(1s, :term)
  _ = main()
  expect Terminal.mode is :normal and Signals.exit_signal == :term
}

test "with no terminal, the program says so and exits with 1" {
  Terminal.attached = false
  expect main() == 1 and Log.lines.any(line => line.contains("can't use the terminal"))
}

test "a note that can't be read is named on the screen, and again at the end" {
  run_as_written()
  Fs.denied = ["notes/Pager.md"]
  Stdin.after(1s, "q")
  expect main() == 0 and Stdout.out.contains("Pager.md: access is denied")
  expect Log.lines == ["linked-notes: left out Pager.md: access is denied"]
}

test "a folder that's missing, or has no notes, is an error" {
  Fs.files["pictures/a.png"] = []
  (name, message) = each(("nowhere", "no such file"), ("pictures", "there are no"))
  Env.arguments = [name]
  expect main() == 1 and Log.lines.any(line => line.contains(message))
}

test "r reads the folder from the disk, and keys that are typed meanwhile aren't lost" {
  run_as_written()
  Stdin.after(2s, "r/rota\r")
  Stdin.after(3s, "q")
  (exit_code, _) = tasks.all(
    () => main(),
    () => {
      _ = tasks.sleep(1s)
      io.save("notes/Rota.md", "Tuesdays.")
      Fs.denied = ["notes/Pager.md"]
    },
  )

  expect exit_code == 0 and Stdout.out.contains("Tuesdays.")
  expect Log.lines == ["linked-notes: left out Pager.md: access is denied"]
}
