// Checks what naming routines does to generated traces, by comparing each with a trace that has
// been edited to need no names.
import ./generated { Instruction, Plan, Run, Step, Use }
import ./printed { read_types }
import ./ranges { Range }
import ./replay { output_for }
import ./routines { Routines }

type Few = List<Instruction> where it.size <= 5

fn ranges_of(instructions: [Instruction]) -> List<Range> {
  instructions.map(each => Range { first: u64(each), last: u64(each) })
}

fn is_among(instruction: Str, instructions: [Instruction]) -> Bool {
  instructions.any(each => instruction == "0x{each}")
}

fn Run.output(self, helpers: [Instruction] = [], bulk: [Instruction] = []) -> Text {
  output_for(@lines(), @pointer_size, Routines(ranges_of(helpers), ranges_of(bulk)))
}

// Deletes these instructions' loads and stores.
fn Run.without(self, instructions: [Instruction]) -> Run {
  steps = @steps.filter(step => not (step is :use(use) and is_among(use.instruction, instructions)))
  Run { ..self, steps }
}

test "bulk routines change only their own comments" (plan: Plan, helpers: Few, bulk: Few) {
  run = each(plan.of_pointers(), plan).run()
  output = run.output(helpers, bulk)
  expect output.lines().filter(line => not (line.starts_with("// ") and line.contains(" bulk ")))
    == run.without(bulk).output(helpers).lines()

  for verb in ["load", "store"] {
    comments = output.lines().filter(line => line.contains(" bulk {verb}"))
    expect comments.sum(line => line.words().list()[1].to_int() else panic("expected a count"))
      == run.uses().count(use => use.verb == verb and is_among(use.instruction, bulk))
  }
}

test "the same objects share types without the helpers' accesses" (plan: Plan, helpers: Few) {
  run = plan.run()
  expect read_types(run.output(helpers)).map(printed => printed.header)
    == run.without(helpers).printed_types().map(printed => printed.header)
}

test "all but bulk accesses fit a field of their own type" (plan: Plan, helpers: Few, bulk: Few) {
  run = plan.run()
  types = read_types(run.output(helpers, bulk))
  for use in run.without(bulk).uses() {
    own = types.first_where(printed => printed.has_object(use.object)) else panic("no type")
    expect own.leaves.any(leaf => use.fits(own, leaf) and not own.is_unknown(leaf))
  }
}

// These sort as their instructions do, and look like nothing else in the output.
fn alias(instruction: Str, number: Int) -> Text { "{instruction.replace("0x", "0xabc")}{number}" }

test "a helper acts as a separate ordinary instruction in each type" (plan: Plan, few: Few) {
  run = each(plan.of_setters(), plan.of_pointers(), plan).run()
  helpers: List<Instruction> = if each(true, false) { few } else { [0, 1, 2, 3, 4, 5, 6] }
  types = run.without(helpers).printed_types()
  var steps = List<Step>()
  for step in run.steps {
    :use(use) = step else {
      steps.push(step)
      continue
    }

    own = types.find_where(printed => printed.has_object(use.object)) else panic("no type")
    number = if is_among(use.instruction, helpers) { own } else { 0 }
    steps.push(:use(Use { ..use, instruction: alias(use.instruction, number) }))
  }

  var expected = Run { ..run, steps }.output()
  for instruction in 0..8 {
    for number in 0..types.size {
      expected = expected.replace(alias("0x{instruction}", number), "0x{instruction}")
    }
  }

  expect run.output(helpers) == expected
}
