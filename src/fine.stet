// Fine mode, in which dials and clicks move less so that a hand can home in on a value.

import ./setting { Steps }

// They move this many times less.
pub const fine_ratio = 10

// A click's size in fine mode, to the nearest step. A tie goes up. It's never less than the one
// step of a slow click.
pub fn fine_size(size: Steps) -> Steps {
  claim if size < 5 { result == 1 } else { size - 5 < 10 * result <= size + 5 }

  max((size + fine_ratio / 2) / fine_ratio, 1)
}
