// Finds the step that an instruction usually takes from one access to its next in the same object.
// It's a majority vote, which needs no history.
import ./heap { Place }

// `votes` counts the times that `step` was taken since it last came into the lead.
pub type Pace { last: Place, step: Size = 0, lead: Int = 0, votes: Int = 0, step_count: Int = 0 }

pub fn Pace.new(first: Place) -> Pace { Pace { last: first } }

pub fn Pace.add(edit self, place: Place) {
  last = replace(edit @last, place)
  if last.object != place.object or last.offset == place.offset { return }

  step = (place.offset - last.offset).abs()
  @step_count += 1
  if step == @step {
    @lead += 1
    @votes += 1
  } else if @lead > 0 {
    @lead -= 1
  } else {
    (@step, @lead, @votes) = (step, 1, 1)
  }
}

// Returns a step that was taken at least half of the time, if the vote found one.
pub fn Pace.usual_step(self) -> Size? {
  if @votes > 0 and 2 * @votes >= @step_count { @step } else { none }
}

fn usual_step_of(offsets: [Size]) -> Size? {
  var pace = Pace(Place { object: 0, offset: offsets[0] })
  for offset in offsets { pace.add(Place { object: 0, offset }) }
  pace.usual_step()
}

test usual_step_of {
  [8, 8]                                     => none
  [24, 16, 8, 0]                             => 8
  [0, 16, 32, 4, 20, 36, 8, 24, 40]          => 16
  [0, 12, 4, 16, 8, 20, 0, 12, 4, 16, 8, 20] => 12
  [0, 40, 8, 16, 64]                         => none
}

test "going to another object isn't a step" {
  var pace = Pace(Place { object: 0, offset: 0 })
  pace.add(Place { object: 1, offset: 8 })
  expect pace.usual_step() is none
}
