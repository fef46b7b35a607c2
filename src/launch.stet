// Starts the children's programs.
import error
import exec
import system

pub fn start(program: Path) -> exec.Child {
  options = exec.Start { input: :pipe, output: :pipe, error: :pipe, group: :tree(0s) }
  match take exec.start(exec.any_program(file_name(program)), options) {
    :started(child) => child
    :not_runnable => fail error.other("can't run {program.display()}: it isn't a program")
    :failed(cause) => fail error.other("can't run {program.display()}: {cause}")
  }
}

// A bare name means a file in this folder, and isn't looked up in PATH.
fn file_name(program: Path) -> Text {
  name = exec.path_argument(program)
  if name.contains("/") { name } else { "./{name}" }
}
