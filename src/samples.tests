// Scripts that the tests of several modules use.

pub const handover = """
  point breaker holes 2
  point spare holes 1
  permit pump covers breaker
  crew fitters
    06:00 shift ann
    06:10 ann locks breaker
    06:20 ann opens pump
    18:00 shift cy for ann
    day 2
    01:00 cy closes pump
    01:10 cy unlocks breaker
    02:00 shift ends
  """

pub const mistakes = """
  point breaker holes 2
  point valve holes 1
  permit pump covers breaker valve
  crew fitters
    06:00 shift ann, bo, eve
    06:05 ann opens pump
    06:10 ann locks breaker valve breaker
    06:15 bo locks valve
    06:20 bo closes pump
    06:25 ann opens pump pump
    07:00 bo unlocks valve
    07:05 ann unlocks valve
    18:00 shift cy for ann, bo
    18:05 eve locks breaker
    18:10 bo locks breaker
    23:00 shift ends
  """

// This only works if the fitters get there first.
pub const race = """
  point breaker holes 2
  permit pump covers breaker
  crew fitters
    06:00 shift ann
    06:10 ann locks breaker
  crew riggers
    06:00 shift ed
    06:10 ed opens pump
  """

// bo's lock would keep the breaker locked, but there's no hole for cy's. So ann is kept back.
pub const kept_back = """
  point breaker holes 2
  crew fitters
    06:00 shift ann, bo
    06:10 ann locks breaker
    06:15 bo locks breaker
    18:00 shift bo, cy for ann
    22:00 bo unlocks breaker
    23:00 shift ends
  """
