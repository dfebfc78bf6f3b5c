// Plans that the tests of several modules give to the command.

// The shop's people can only leave through the hall, which has one flight of stairs.
pub const shop_and_hall_plan = """
  area shop people=20
  area hall people=5
  exit street
  corridor door shop hall length=10 width=2
  stairs up hall street length=4 width=2
  """

// The hall has three flights of stairs, and the cellar's people can only leave by the ladder.
pub const hall_and_cellar_plan = """
  area hall people=90
  area cellar people=12
  exit street
  stairs west hall street length=9 width=2
  stairs east hall street length=18 width=3
  stairs north hall street length=13 width=1
  stairs ladder cellar hall length=4 width=1
  """
