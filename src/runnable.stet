// Explains why a file can't be run, before it's started. A start that fails in the sandbox looks
// just like a crash, so the referee has to make Linux's checks itself.
//
// This module only reads files, and has no right to run them.
import error
import exec
import io
import system
import unix { Process }
import ./compiled { Processor }

// Linux only looks this far into a file to tell what kind it is, and for a #! line.
const head_bytes = 256

// Fails with the reason if Linux wouldn't start the program, or if it's a script whose first line
// has a Windows ending. `check_executable` fails if a named file is missing or may not be run.
pub fn check(program: Path, is_sandboxed: Bool, check_executable: fn(Text) fails system.FsError) {
  kind = read_kind(program) catch e { fail cannot_run(program, "{e.reason}") }
  match kind {
    :compiled => {}
    :windows_text =>
      fail cannot_run(program, "it has Windows line endings, so save it with Unix ones")
    :other => fail cannot_run(program, "it needs a first line such as #!/usr/bin/env python3")
    :script(interpreter) => check_executable(interpreter) catch _ {
      fail cannot_run(program, "its first line names {interpreter}, which can't be run")
    }
  }

  check_executable(exec.path_argument(program)) catch cause {
    fail cannot_run(
      program,
      if cause is :denied { "it isn't executable, so try chmod +x" } else { "{cause}" },
    )
  }

  // With no sandbox, Linux gives its own answer, and it may have an emulator for other processors.
  if kind is :compiled and is_sandboxed and check_and_find_loader(program) is some(loader) {
    check_executable(loader) catch _ {
      fail cannot_run(program, "its loader is {loader}, which can't be run")
    }
  }
}

type Kind = compiled | script(interpreter: Text) | windows_text | other

fn read_kind(program: Path) -> Kind {
  file = io.open(program)
  var reader = file.reader()
  _ = reader.fill(head_bytes)
  head = reader.buffered().first_items(head_bytes)
  if head.starts_with("\u{7f}ELF") { return :compiled }

  // A file that isn't text, such as a Windows .exe, has no lines.
  if head.has(0) and not head.starts_with("#!") { return :other }

  // The line's ending counts even if it's past the head.
  first_line = reader.read_until('\n') else []
  if first_line.ends_with("\r") { return :windows_text }
  :script(interpreter_of(first_line.first_items(head_bytes)) else return :other)
}

// The first word of a #! line. As in Linux, only spaces and tabs divide its words.
fn interpreter_of(line: [u8]) -> Text? {
  words = try line.strip_prefix("#!")
  word = try words.replace("\t", " ").split(' ').first_where(part => not part.is_empty())
  system.decode_file_name(word)
}

fn check_and_find_loader(program: Path) -> Text? {
  // Which programs Linux runs depends on the machine, and compiled.stet only knows x86 and Arm
  // ones. On any other, the program goes unchecked, since a guess could refuse a good one.
  host = try this_processor()
  compiled.check_and_find_loader(io.open(program), host) catch e {
    fail match e {
      compiled.Flaw(flaw) => cannot_run(program, flaw.message)
      io.Error(cause) => cannot_run(program, "{cause.reason}")
    }
  }
}

fn this_processor() -> Processor? {
  :ok(machine) = Process.uname(:machine) else return none
  Processor.from_name(machine)
}

pub fn cannot_run(program: Path, why: LogLine) -> error.Error {
  error.other("can't run {program.display()}: {why}")
}
