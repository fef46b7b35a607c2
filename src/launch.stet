// Starts the shepherd's and the dog's programs, each in a sandbox that keeps it from reaching the
// other by a file, a socket or a signal.
//
// A process can only sandbox itself. So the referee starts another copy of this program, as
// `sheepdog sandbox PROGRAM`, which enters the sandbox and then turns into PROGRAM.
import error
import exec { Exec }
import io
import system
import unix { Process, ProcessControl }
import ./compiled { Processor }

// Node won't start unless it can read this.
const openssl_config = "/etc/ssl/openssl.cnf"

const max_memory_bytes = 1 << 30

// It never fails with an io.Error, which main would take for lost output.
pub fn start(program: Path, is_sandboxed: Bool) -> exec.Child fails error.Error {
  check_runnable(program, is_sandboxed)
  if is_sandboxed { check_sandbox() }
  name = file_name(program)
  command = if is_sandboxed {
    exec.any_program("/proc/self/exe", ["sandbox", name])
  } else {
    exec.any_program(name)
  }

  options = exec.Start {
    input: :pipe,
    output: :pipe,
    error: :pipe,
    group: :tree(0s),
    settings: [unbuffered_python()],
  }

  match take exec.start(command, options) {
    :started(child) => child
    :not_runnable => fail cannot_run(program, "it isn't a program")
    :failed(cause) => fail cannot_run(program, "{cause}")
  }
}

// Turns this process into the program. It only returns if it can't, and then says why.
pub fn become_sandboxed(program: Path) -> error.Error {
  // No program is run without its limit on memory.
  claim before exec.replace_sandboxed(_, _, _) { ProcessControl.set_resource_limit returned :done }

  check_runnable(program, true) catch e { return e }
  name = file_name(program)

  // An interpreter that's under someone's home can't be read in the sandbox, so PATH leaves it out.
  system_path = exec.EnvVar { name: "PATH", value: "/usr/local/bin:/usr/bin:/bin" }
  options = exec.Start { settings: [exec.unset("*"), system_path, unbuffered_python()] }
  sandbox = exec.Sandbox { readable: :only([name, openssl_config]) }
  limit_memory() catch cause {
    return cannot_run(program, "its memory can't be limited: {cause}")
  }

  cause = exec.replace_sandboxed(exec.any_program(name), options, sandbox)
  if cause is :unsupported { no_landlock() } else { cannot_run(program, "{cause}") }
}

// This limits the memory that can be written, and not the addresses, of which Go and Node set aside
// far more than they use. If the user's own limit is lower, that stays.
fn limit_memory() {
  (soft, hard) = match Process.resource_limit(:heap) {
    :ok(soft, hard) => (min(soft, max_memory_bytes), min(hard, max_memory_bytes))
    :failed(cause) => fail cause
  }

  if ProcessControl.set_resource_limit(:heap, soft, hard) is :failed(cause) { fail cause }
}

// This only prepares a sandbox for a later `exec.replace`, which the referee itself never calls.
fn check_sandbox() {
  if Exec.sandbox_replacement([], false) is :failed(:unsupported) { fail no_landlock() }
}

fn no_landlock() -> error.Error {
  error.other("the sandbox needs a Linux with Landlock, so try --no-sandbox")
}

// With this, a Python program that forgets to flush its replies still works.
fn unbuffered_python() -> exec.EnvVar { exec.EnvVar { name: "PYTHONUNBUFFERED", value: "1" } }

// Explains a beginner's usual mistakes, which all look alike once the sandbox has been entered.
fn check_runnable(program: Path, is_sandboxed: Bool) {
  head = read_head(program) catch e { fail cannot_run(program, "{e.reason}") }
  is_compiled = head.starts_with("\u{7f}ELF")
  if not is_compiled {
    check_line_ending(program, head)
    check_interpreter(program, head)
  }

  exec.check_exists(exec.any_program(file_name(program))) catch cause {
    fail cannot_run(
      program,
      if cause is :denied { "it isn't executable, so try chmod +x" } else { "{cause}" },
    )
  }

  // With no sandbox, Linux gives its own answer, and it may have an emulator for other processors.
  if is_compiled and is_sandboxed { check_compiled(program) }
}

fn check_compiled(program: Path) {
  :ok(machine) = Process.uname(:machine) else return
  host = Processor.from_name(machine) else return
  loader = compiled.check_and_find_loader(io.open(program), host) catch e {
    fail match e {
      compiled.Flaw(flaw) => cannot_run(program, flaw.message)
      io.Error(cause) => cannot_run(program, "{cause.reason}")
    }
  }

  if loader is some(name) {
    exec.check_exists(exec.any_program(without_search(name))) catch _ {
      fail cannot_run(program, "its loader is {name}, which can't be run")
    }
  }
}

// The start of the file, as far as Linux looks for a #! line.
fn read_head(program: Path) -> List<u8> {
  var head = List.filled(256, u8(0))
  size = io.open(program).read_at(0, edit head)
  head.truncate(size)
  head
}

// A file that isn't text, such as a Windows .exe, has no lines. A script's may go on past its head.
fn check_line_ending(program: Path, head: [u8]) {
  if head.has(0) and not head.starts_with("#!") { return }
  first_line = read_first_line(program) catch e { fail cannot_run(program, "{e.reason}") }
  if first_line.ends_with("\r") {
    fail cannot_run(program, "it has Windows line endings, so save it with Unix ones")
  }
}

fn read_first_line(program: Path) -> List<u8> {
  var reader = io.reader(program)
  reader.read_until('\n') else []
}

fn check_interpreter(program: Path, head: [u8]) {
  name = interpreter_of(head)
    else fail cannot_run(program, "it needs a first line such as #!/usr/bin/env python3")
  exec.check_exists(exec.any_program(without_search(name))) catch _ {
    fail cannot_run(program, "its first line names {name}, which can't be run")
  }
}

// The first word of a #! line. As in Linux, only spaces and tabs divide its words.
fn interpreter_of(head: [u8]) -> Text? {
  line = try head.cut('\n').0.strip_prefix("#!")
  word = try line.replace("\t", " ").split(' ').first_where(part => not part.is_empty())
  system.decode_file_name(word)
}

fn cannot_run(program: Path, why: LogLine) -> error.Error {
  error.other("can't run {program.display()}: {why}")
}

fn file_name(program: Path) -> Text { without_search(exec.path_argument(program)) }

// A bare name means a file in this folder, and isn't looked up in PATH.
fn without_search(name: Text) -> Text {
  if name.contains("/") { name } else { "./{name}" }
}
