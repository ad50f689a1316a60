// restruct [TRACE]
//
// Exits with 1 for a mistake in the trace, with 2 for a wrong option or input that can't be read,
// and with 3 if output was lost.
import cli
import io
import ./heap { MemoryError }
import ./access_log { PointerSize }
import ./ranges { Range, RangeSet }
import ./recorder { Recorder, Recording }
import ./report
import ./routines { Routines }
import ./trace { SyntaxError }

// Recovers C declarations from a trace of a program's memory accesses. Its lines are:
//   alloc INSTRUCTION ADDRESS SIZE
//   free ADDRESS
//   load INSTRUCTION ADDRESS WIDTH [VALUE]
//   store INSTRUCTION ADDRESS WIDTH [VALUE]
//   copy INSTRUCTION TO FROM SIZE
//   fill INSTRUCTION TO SIZE
// A RANGE is one instruction or address, or FIRST-LAST with both ends included.
// A load, store, fill or side of a copy is skipped if all its bytes are in one --skip range,
// and none is in a live allocation. A value that points into such a range, and into no live
// allocation, is inconclusive, so a link may hold it.
data Options {
  file: cli.FileOrDash?,           // the trace, which is standard input by default
  pointer_size: PointerSize = 8,   // the bytes in one of the traced program's pointers
  full: Bool,                      // don't shorten long lists of evidence
  helper: List<InstructionRange>,  // a routine that serves several types, and joins none
  bulk: List<InstructionRange>,    // a copy, fill or checksum routine, which makes no fields
  skip: List<AddressRange>,        // addresses to leave out, such as the stack or the globals
  joins: Bool,                     // list the instructions that join unlike objects, in place of C
}

Options is cli.Cli {
  file as "TRACE", helper as "--helper RANGE", bulk as "--bulk RANGE", skip as "--skip RANGE"
}

// These two differ only in how a mistake is worded.
data InstructionRange { range: Range }
data AddressRange { range: Range }

InstructionRange is Shown {
  fn text(self) -> Text { "{@range}" }
}

InstructionRange is FromText {
  misfit = "has to be an instruction, or FIRST-LAST with the lower one first"

  fn read(text: Str) -> InstructionRange? { InstructionRange { range: try Range.parse(text) } }
}

AddressRange is Shown {
  fn text(self) -> Text { "{@range}" }
}

AddressRange is FromText {
  misfit = "has to be an address, or FIRST-LAST with the lower one first"

  fn read(text: Str) -> AddressRange? { AddressRange { range: try Range.parse(text) } }
}

fn for_each_line<E>(file: cli.FileOrDash?, handle: fn([u8]) fails E) {
  io.reader_or_stdin(file?.path()).each_line(handle)
}

fn refuse(line_number: Int, message: LogLine) -> u8 {
  claim result == 1

  io.report(1, "restruct: line {line_number}: {message}")
}

fn render(recording: Recording, options: Options) -> Text {
  if options.joins {
    report.write_joins(recording.joins, options.full)
  } else {
    report.write(recording, options.full)
  }
}

fn main() -> u8 {
  // Nothing is declared or reported once a line has been refused, and the exit code is then 1.
  claim before render(_, _) { trace.parse never failed and Recorder.add never failed }
  claim before io.with_stdout(_) { render returned _ }
  claim never uses Stdout except [cli.read, cli.report, io.with_stdout]
  claim (trace.parse never failed and Recorder.add never failed) or refuse called
  claim if refuse called { result == 1 }

  // Nor is anything printed for a trace that couldn't be read to its end.
  claim before render(_, _) { for_each_line returned _ }

  // Apart from --help, the exit code is 0 only if all the output was written.
  claim if result == 0 { cli.report called or io.with_stdout returned _ }

  // A refusal has the number of the last line that was read.
  claim before refuse(line_number, _) { line_number == trace.parse.calls.size }

  // Every event is recorded.
  claim after trace.parse(_) returned some(event) { Recorder.add(event: event) called }

  options = cli.read<Options>("restruct") catch e { return cli.report(e) }
  named = Routines(options.helper.map(each => each.range), options.bulk.map(each => each.range))
  skipped = RangeSet(options.skip.map(each => each.range))
  var recording = Recorder(options.pointer_size, named, skipped, finds_joins: options.joins)
  var line_number = 0
  for_each_line(options.file, line => {
    line_number += 1
    if trace.parse(line) is some(event) { recording.add(event) }
  }) catch e {
    return match e {
      SyntaxError(problem) => refuse(line_number, problem.message)
      MemoryError(problem) => refuse(line_number, problem.message)
      io.Error(reason) => io.report(2, "restruct: {reason}")
    }
  }

  output = render(recording.finish(), options)
  io.with_stdout(add => add(output)) catch e {
    return io.report(3, "restruct: the output is incomplete: {e}")
  }

  0
}
