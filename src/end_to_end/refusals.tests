// Options and programs that are refused before a game starts.
import server/scenarios { run_command, write_file }
import ./harness { with_installed }
import ./programs { Pair, idle_pair, quitting }

with scenarios

test "an option that's out of range is refused before anything runs" {
  option = each(
    "--sheep 0",
    "--sheep 82",
    "--gates 4",
    "--gates -1",
    "--turns 0",
    "--whistles -1",
    "--time 0s",
    "--seed -1",
    "--games 0",
    "--games 101",
  )
  with_installed(idle_pair(1), () => {
    expect run_command("play shepherd dog {option}").exit_code == 2 and Exec.calls.is_empty()
  })
}

// What the referee says of a dog whose file holds these bytes.
fn complaint_about(contents: [u8]) -> Text {
  var complaint = ""
  options = each("", "--no-sandbox")
  with_installed(Pair(quitting([]), quitting([])), () => {
    write_file("dog", contents)
    result = run_command("play shepherd dog {options}")
    expect if result.stderr.is_empty() {
      result.exit_code == 1
    } else {
      result.exit_code == 2 and result.stdout.is_empty()
    }

    complaint = result.stderr
  })

  complaint
}

const windows_advice =
  "sheepdog: can't run dog: it has Windows line endings, so save it with Unix ones\n"

test "a script is refused if its first line has a Windows ending, whatever else is on that line" (
  words: List<u8>,
  is_long: Bool,
  is_windows: Bool,
) {
  padding = " ".repeat(if is_long { 70_000 } else { 1 })
  ending = if is_windows { "\r\n" } else { " \n" }
  script = concat(["#!/bin/sh{padding}", words.filter(byte => byte != '\n'), ending, "exit\r\n"])
  expect complaint_about(script) == if is_windows { windows_advice } else { "" }
}

test "text with a Windows ending gets that advice even with no #! line, but a Windows .exe doesn't" {
  (contents, complaint) = each(
    ("print('hello')\r\n", windows_advice),
    ("\u{feff}#!/bin/sh\r\n", windows_advice),
    (
      "MZ\u{0}This program cannot be run in DOS mode.\r\r\n",
      "sheepdog: can't run dog: it needs a first line such as #!/usr/bin/env python3\n",
    ),
  )
  expect complaint_about(contents) == complaint
}
