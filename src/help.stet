// The town's fixed texts.

pub const welcome = """
  FROM OX TO LETTER
  In this town, goods are ordered by drawing their signs, and everyone is in a hurry.
  Type `join NAME` to trade, or `help` for the rest.
  """

pub const commands = """
  join NAME          become a trader
  resume NAME SEAL   come back as one
  sketch STROKES     see how strokes look, as in: sketch a1-c3-e1 c3-c5
  wall               see the signs in use
  clerk NAME         see what Abdi, Batnoam or Hanno remembers
  quit               leave
  """
