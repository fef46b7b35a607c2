// Starts the shepherd's and the dog's programs, each in a sandbox that keeps it from reaching the
// other by a file, a socket or a signal.
//
// A process can only sandbox itself. So the referee starts another copy of this program, as
// `sheepdog sandbox PROGRAM`, which enters the sandbox and then turns into PROGRAM.
import error
import exec { Exec }
import unix { Process, ProcessControl }
import ./runnable { cannot_run }

// Node won't start unless it can read this.
const openssl_config = "/etc/ssl/openssl.cnf"

const max_memory_bytes = 1 << 30

// It never fails with an io.Error, which main would take for lost output.
pub fn start(program: Path, is_sandboxed: Bool) -> exec.Child fails error.Error {
  runnable.check(program, is_sandboxed, check_executable)
  if is_sandboxed { check_sandbox() }
  name = file_name(program)
  command = if is_sandboxed {
    exec.any_program("/proc/self/exe", ["sandbox", name])
  } else {
    exec.any_program(name)
  }

  options = exec.Start {
    input: :pipe,
    output: :pipe,
    error: :pipe,
    group: :tree(0s),
    settings: [unbuffered_python()],
  }

  match take exec.start(command, options) {
    :started(child) => child
    :not_runnable => fail cannot_run(program, "it isn't a program")
    :failed(cause) => fail cannot_run(program, "{cause}")
  }
}

// Turns this process into the program. It only returns if it can't, and then says why.
pub fn become_sandboxed(program: Path) -> error.Error {
  // No program is run without its limit on memory.
  claim before exec.replace_sandboxed(_, _, _) { ProcessControl.set_resource_limit returned :done }

  runnable.check(program, true, check_executable) catch e { return e }
  name = file_name(program)

  // An interpreter that's under someone's home can't be read in the sandbox, so PATH leaves it out.
  system_path = exec.EnvVar { name: "PATH", value: "/usr/local/bin:/usr/bin:/bin" }
  options = exec.Start { settings: [exec.unset("*"), system_path, unbuffered_python()] }
  sandbox = exec.Sandbox { readable: :only([name, openssl_config]) }
  limit_memory() catch cause {
    return cannot_run(program, "its memory can't be limited: {cause}")
  }

  cause = exec.replace_sandboxed(exec.any_program(name), options, sandbox)
  if cause is :unsupported { no_landlock() } else { cannot_run(program, "{cause}") }
}

// This limits the memory that can be written, and not the addresses, of which Go and Node set aside
// far more than they use. If the user's own limit is lower, that stays.
fn limit_memory() {
  (soft, hard) = match Process.resource_limit(:heap) {
    :ok(soft, hard) => (min(soft, max_memory_bytes), min(hard, max_memory_bytes))
    :failed(cause) => fail cause
  }

  if ProcessControl.set_resource_limit(:heap, soft, hard) is :failed(cause) { fail cause }
}

// This only prepares a sandbox for a later `exec.replace`, which the referee itself never calls.
fn check_sandbox() {
  if Exec.sandbox_replacement([], false) is :failed(:unsupported) { fail no_landlock() }
}

fn no_landlock() -> error.Error {
  error.other("the sandbox needs a Linux with Landlock, so try --no-sandbox")
}

// With this, a Python program that forgets to flush its replies still works.
fn unbuffered_python() -> exec.EnvVar { exec.EnvVar { name: "PYTHONUNBUFFERED", value: "1" } }

// This starts nothing, but it's here because naming a program takes the right to run it.
fn check_executable(name: Text) { exec.check_exists(exec.any_program(without_search(name))) }

fn file_name(program: Path) -> Text { without_search(exec.path_argument(program)) }

// A bare name means a file in this folder, and isn't looked up in PATH.
fn without_search(name: Text) -> Text {
  if name.contains("/") { name } else { "./{name}" }
}
