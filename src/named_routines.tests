// Checks what naming routines does to generated traces, by comparing each with a trace that has
// been edited to need no names.
import ./generated { Instruction, Plan, Run }
import ./printed { output_for }
import ./routines { InstructionRange, Routines }

type Few = List<Instruction> where it.size <= 5

fn ranges_of(instructions: [Instruction]) -> List<InstructionRange> {
  instructions.map(each => InstructionRange { first: u64(each), last: u64(each) })
}

fn is_among(instruction: Str, instructions: [Instruction]) -> Bool {
  instructions.any(each => instruction == "0x{each}")
}

// Deletes these instructions' loads and stores.
fn Run.without(self, instructions: [Instruction]) -> Run {
  steps = @steps.filter(step => not (step is :use(use) and is_among(use.instruction, instructions)))
  Run { ..self, steps }
}

test "bulk routines change only their own comments" (plan: Plan, bulk: Few) {
  run = each(plan.of_pointers(), plan).run()
  output = output_for(run.lines(), run.pointer_size, Routines(ranges_of(bulk)))
  expect output.lines().filter(line => not (line.starts_with("// ") and line.contains(" bulk ")))
    == output_for(run.without(bulk).lines(), run.pointer_size).lines()

  for verb in ["load", "store"] {
    comments = output.lines().filter(line => line.contains(" bulk {verb}"))
    expect comments.sum(line => line.words().list()[1].to_int() else panic("expected a count"))
      == run.uses().count(use => use.verb == verb and is_among(use.instruction, bulk))
  }
}
