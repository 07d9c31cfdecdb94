// Runs the whole command on a fake disk, with the real Go module. Each run starts afresh, and sees
// only the files that it's given.
import system { FakeDisk, FakeEnv, FakeLog, FakeStdout }
import /src/main as program

// `output` is standard output, and `messages` has the lines of standard error.
pub data Run { exit_code: u8, output: Text, messages: List<Text> }

// The run that prints this report, and no message.
pub fn printed(report: Str) -> Run { Run { exit_code: 0, output: report, messages: [] } }

// The run that prints this message, and no report.
pub fn refused(exit_code: u8, message: Str) -> Run {
  Run { exit_code, output: "", messages: ["tally: {message}"] }
}

// Whether the run printed no report, and one message that begins in this way.
pub fn Run.is_refused(self, exit_code: u8, beginning: Str = "") -> Bool {
  @exit_code == exit_code
    and @output.is_empty()
    and @messages.size == 1
    and @messages[0].starts_with("tally: {beginning}")
}

// Each text is a whole file, with its header. Messages call them history, divisions and rulings.
pub fn tally(history: Str, lists: Str, rulings: Str? = none, name_width: Str? = none) -> Run {
  var arguments: List<Str> = ["history", "divisions"]
  var files: List<(Str, [u8])> = [("history", history.bytes), ("divisions", lists.bytes)]
  if name_width is some(width) { arguments.append(["--name-width", width]) }
  if rulings is some(text) {
    arguments.append(["--rulings", "rulings"])
    files.push(("rulings", text.bytes))
  }

  run_command(arguments, files)
}

// This is for a test of the command line itself, or of a file that's missing or isn't text.
pub fn run_command(arguments: [Str], files: [(Str, [u8])]) -> Run {
  with Env = FakeEnv.new(),
      Fs, Disk = FakeDisk.new(),
      Log = FakeLog.new(),
      Stdout, Console = FakeStdout.new() {
    Env.arguments = arguments.map(argument => "{argument}")
    for (name, contents) in files { Fs.files[name] = copy contents }

    exit_code = program.main()
    Run { exit_code, output: Stdout.out.utf8() else panic("it prints text"), messages: Log.lines }
  }
}
