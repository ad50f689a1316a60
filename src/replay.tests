// Runs a trace through the program's own stages, without its command line.
import ./access_log { PointerSize }
import ./ranges { RangeSet }
import ./recorder { Recorder, Recording }
import ./report
import ./routines { Routines }
import ./trace

pub fn recording_of(lines: [Text], take recorder: Recorder = Recorder(8)) -> Recording {
  for line in lines {
    if trace.parse(line) is some(event) { recorder.add(event) }
  }

  recorder.finish()
}

// Returns what the program prints for a trace, with --full.
pub fn output_for(
  lines: [Text],
  pointer_size: PointerSize,
  named: Routines = Routines(),
  skipped: RangeSet = RangeSet(),
) -> Text {
  report.write(recording_of(lines, Recorder(pointer_size, named, skipped)), true)
}
