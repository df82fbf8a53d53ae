// The lines that several subjects' scenarios share. A test adds the ones that it's about.

pub const cab_left_right = """
  controller cab
  controller left
  controller right
  """

pub const one_command = """
  {cab_left_right}
  send cab lower priority 3 at 0ms

  """

// Left hears "lower" confirmed and right doesn't, and the cab dies before it can retry.
pub const half_confirmed = """
  send cab lower priority 3 at 0us
  error frame 2 right
  die cab after frame 2
  """
