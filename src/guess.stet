// What an accessor is taken to mean while arrays are being placed, when its fields aren't yet
// known.
import ./frame { Frame }
import ./links { Meaning }
import ./profile { Profile }

pub type Guess = everywhere(Meaning) | by_offset(Profile)

pub fn Guess.at(self, offset: Size) -> Meaning {
  match self {
    :everywhere(meaning) => meaning
    :by_offset(meanings) => meanings.at(offset)
  }
}

pub fn Guess.folded(self, array: Frame, width: Size) -> Guess {
  match self {
    :everywhere(_) => self
    :by_offset(meanings) => :by_offset(meanings.folded(array, width))
  }
}
