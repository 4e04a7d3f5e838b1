// Lays a parameter's levels out along the travel of a knob that moves smoothly.
//
// The travel is a row of cells. Each level has one, and a notch has `notch_width` more. So a notch
// is easy to land on, and unlike with snapping, the values beside it keep their cells. A pot with
// fewer positions than there are cells skips some, so a notch can put values out of its reach.

import ./setting { Level, Setting }

pub fn last_cell(setting: Setting) -> Size {
  setting.top + setting.notches.size * setting.notch_width
}

pub fn level_at(setting: Setting, cell: Size) -> Level {
  require cell <= last_cell(setting)
  claim result == squeezed(cell, setting.notches, setting.notch_width)
  claim result <= setting.top
  claim if cell == last_cell(setting) { result == setting.top }

  var level = Int(cell)
  for notch in setting.notches {
    if level > notch { level = max(notch, level - setting.notch_width) }
  }

  proof squeezing_keeps_order(cell, last_cell(setting), setting.notches, setting.notch_width)
  proof last_cell_is_top(setting.top, setting.notches, setting.notch_width, 0)
  level
}

// The middle cell of the current level.
pub fn cell_of(setting: Setting) -> Size {
  claim result <= last_cell(setting) and level_at(setting, result) == setting.level

  var cell = Int(setting.level)
  for notch in reverse setting.notches {
    if cell > notch {
      cell += setting.notch_width
    } else if cell == notch {
      cell += setting.notch_width / 2
    }
  }

  cell
}

pub proof fn levels_keep_order(setting: Setting, a: Size, b: Size) {
  require a <= b <= last_cell(setting)
  claim level_at(setting, a) <= level_at(setting, b)

  squeezing_keeps_order(a, b, setting.notches, setting.notch_width)
}

// Where a cell ends up once each notch's extra cells are taken out.
pub spec fn squeezed(cell: Int, notches: [Level], width: Int) -> Int {
  claim if width >= 0 { min(cell, 0) <= result <= cell }

  notch = notches.last() else return cell
  level = squeezed(cell, notches[..notches.size - 1], width)
  if level > notch { max(notch, level - width) } else { level }
}

proof fn squeezing_keeps_order(a: Int, b: Int, notches: [Level], width: Int) {
  require a <= b
  claim squeezed(a, notches, width) <= squeezed(b, notches, width)

  if notches.size > 0 {
    squeezing_keeps_order(a, b, notches[..notches.size - 1], width)
  }
}

proof fn last_cell_is_top(top: Int, notches: [Level], width: Int, spare: Int) {
  require width >= 0 and spare >= 0
  require every notch in notches { notch <= top }
  claim squeezed(top + spare + notches.size * width, notches, width) == top + spare

  if notches.size > 0 {
    last_cell_is_top(top, notches[..notches.size - 1], width, spare + width)
  }
}
