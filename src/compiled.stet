// Makes the checks that Linux does before it starts a compiled program, on the headers of its ELF
// file. Starting it can't tell us, since a start that fails in the sandbox looks like a crash.
must only panic explicitly

import cursor { Cursor }
import io
import system

// A header begins with 16 bytes that identify the format, and the fields that matter here follow.
const header_bytes = 64
const identity_bytes = 16

// These limits are Linux's, for the table of segments and for a loader's name.
const max_table_bytes = 65536
const max_path_bytes = 4096

// ELF's numbers for the kinds of file that can be run, and for the segment that names a loader.
const fixed_program = 2
const movable_program = 3
const loader_segment = 3

type Family = intel | arm

// These have `uname`'s names. Linux may run any program that's for its processor's family.
pub table Processor | family: Family | elf_number: u16 | is_64_bit: Bool {
  x86_64            | :intel         | 62              | true
  i686              | :intel         | 3               | false
  aarch64           | :arm           | 183             | true
  armv8l            | :arm           | 40              | false
}

pub table Flaw | message: LogLine {
  foreign      | "it was compiled for another kind of processor"
  unlinked     | "it isn't a whole program, so it may need to be linked"
  damaged      | "it's cut short or damaged"
}

// Returns the name of the loader that Linux would start the program with, if it needs one. Fails
// with a Flaw if Linux wouldn't get that far.
pub fn check_and_find_loader(file: io.File, host: Processor) -> Text? {
  read_headers(file, host) catch cursor.Error(_) { fail Flaw.damaged }
}

fn read_headers(file: io.File, host: Processor) -> Text? {
  header = read_part(file, 0, header_bytes)
  var fields = cursor.new(header[identity_bytes..])
  (kind, number) = (fields.le16(), fields.le16())
  target = Processor.all.first_where(each => each.elf_number == number) else fail Flaw.foreign
  if target.family != host.family { fail Flaw.foreign }
  if kind != fixed_program and kind != movable_program { fail Flaw.unlinked }

  (_version, _start) = (fields.le32(), target.word(edit fields))
  table_at = target.word(edit fields)
  (_sections_at, _flags, _size) = (target.word(edit fields), fields.le32(), fields.le16())
  (entry_bytes, entries) = (Int(fields.le16()), Int(fields.le16()))
  if entry_bytes != target.segment_entry_bytes() { fail Flaw.damaged }
  if not (1 <= entries * entry_bytes <= max_table_bytes) { fail Flaw.damaged }

  for entry in read_part(file, table_at, u64(entries * entry_bytes)).chunks(entry_bytes) {
    if entry.le32(0) == loader_segment { return read_loader_name(file, target, entry) }
  }

  none
}

fn read_loader_name(file: io.File, target: Processor, entry: [u8]) -> Text {
  var fields = cursor.new(entry)
  _kind_and_flags = target.word(edit fields)
  at = target.word(edit fields)
  _addresses = (target.word(edit fields), target.word(edit fields))
  size = target.word(edit fields)
  if not (2 <= size <= max_path_bytes) { fail Flaw.damaged }

  name = read_part(file, at, size)
  if name.last() != 0 { fail Flaw.damaged }
  system.decode_file_name(name.cut(0).0)
}

// The size that ELF fixes for each entry in the table of segments.
fn Processor.segment_entry_bytes(self) -> Int {
  if @is_64_bit { 56 } else { 32 }
}

// Reads a field that's as wide as this processor's addresses.
fn Processor.word(self, edit fields: Cursor) -> u64 {
  if @is_64_bit { fields.le64() } else { u64(fields.le32()) }
}

fn read_part(file: io.File, at: u64, size: u64) -> List<u8> {
  claim if succeeds { result.size == size }

  if i128(at) + i128(size) > file.size() { fail Flaw.damaged }
  file.read_exact(Int(at), Int(size)) else fail Flaw.damaged
}
