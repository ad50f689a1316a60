// The shared routines that the user has named, by the ranges of their instructions.
import ./ranges { Range, RangeSet, is_named }

pub type Kind = ordinary | helper | bulk

pub type Routines { helpers: RangeSet, bulk: RangeSet }

pub fn Routines.new(helpers: [Range] = [], bulk: [Range] = []) -> Routines {
  // An instruction that's named both ways is bulk.
  claim every it: u64 {
    (result.kind_of(it) is :bulk) == is_named(it, bulk)
      and (result.kind_of(it) is :ordinary) == not (is_named(it, helpers) or is_named(it, bulk))
  }

  Routines { helpers: RangeSet(helpers), bulk: RangeSet(bulk) }
}

pub fn Routines.kind_of(self, instruction: u64) -> Kind {
  if @bulk.has(instruction) {
    :bulk
  } else if @helpers.has(instruction) {
    :helper
  } else {
    :ordinary
  }
}
