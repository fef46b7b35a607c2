// Starts the shepherd's and the dog's programs, each in a sandbox that keeps it from reaching the
// other by a file, a socket or a signal.
//
// A process can only sandbox itself. So the referee starts another copy of this program, as
// `sheepdog sandbox PROGRAM`, which enters the sandbox and then turns into PROGRAM.
import error
import exec
import io
import system

// Node won't start unless it can read this.
const openssl_config = "/etc/ssl/openssl.cnf"

pub fn start(program: Path, is_sandboxed: Bool) -> exec.Child {
  check_runnable(program)
  name = file_name(program)
  command = if is_sandboxed {
    exec.any_program("/proc/self/exe", ["sandbox", name])
  } else {
    exec.any_program(name)
  }

  options = exec.Start {
    input: :pipe,
    output: :pipe,
    error: :pipe,
    group: :tree(0s),
    settings: [unbuffered_python()],
  }

  match take exec.start(command, options) {
    :started(child) => child
    :not_runnable => fail cannot_run(program, "it isn't a program")
    :failed(cause) => fail cannot_run(program, "{cause}")
  }
}

// Turns this process into the program. It only returns if it can't, and then says why.
pub fn become_sandboxed(program: Path) -> error.Error {
  name = file_name(program)

  // An interpreter that's under someone's home can't be read in the sandbox, so PATH leaves it out.
  system_path = exec.EnvVar { name: "PATH", value: "/usr/local/bin:/usr/bin:/bin" }
  options = exec.Start { settings: [exec.unset("*"), system_path, unbuffered_python()] }
  sandbox = exec.Sandbox { readable: :only([name, openssl_config]) }
  cause = exec.replace_sandboxed(exec.any_program(name), options, sandbox)
  if cause is :unsupported {
    return cannot_run(program, "the sandbox needs a Linux with Landlock, so try --no-sandbox")
  }

  cannot_run(program, "{cause}")
}

// With this, a Python program that forgets to flush its replies still works.
fn unbuffered_python() -> exec.EnvVar { exec.EnvVar { name: "PYTHONUNBUFFERED", value: "1" } }

// Explains a beginner's usual mistakes, which all look alike once the sandbox has been entered.
fn check_runnable(program: Path) {
  head = io.open(program).read_exact(0, 4) catch e { fail cannot_run(program, "{e.reason}") }
  if not (head is some(bytes) and (bytes.starts_with("#!") or bytes == "\u{7f}ELF")) {
    fail cannot_run(program, "it needs a first line such as #!/usr/bin/env python3")
  }

  exec.check_exists(exec.any_program(file_name(program))) catch cause {
    fail cannot_run(
      program,
      if cause is :denied { "it isn't executable, so try chmod +x" } else { "{cause}" },
    )
  }
}

fn cannot_run(program: Path, why: LogLine) -> error.Error {
  error.other("can't run {program.display()}: {why}")
}

// A bare name means a file in this folder, and isn't looked up in PATH.
fn file_name(program: Path) -> Text {
  name = exec.path_argument(program)
  if name.contains("/") { name } else { "./{name}" }
}
