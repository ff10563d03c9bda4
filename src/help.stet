// The town's fixed texts.

pub const welcome = """
  FROM OX TO LETTER
  In this town, goods are ordered by drawing their signs, and everyone is in a hurry.
  Type `join NAME` to trade, or `help` for the rest.
  """

pub const commands = """
  join NAME          become a trader
  resume NAME SEAL   come back as one
  quit               leave
  """
