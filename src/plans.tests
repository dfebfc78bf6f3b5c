// Plans that the tests of several modules give to the command.

// The hall's crowd can use both stairs at once, unless a sign sends everyone the same way.
pub const small_plan = """
  area hall people=180
  area kiosk people=6
  area store people=4
  exit north
  exit south
  corridor kiosk-door kiosk hall length=5 width=1 one-way
  corridor store-door store hall length=5 width=1 closed
  stairs N1 hall north length=9 width=1.2
  stairs S1 hall south length=18 width=2
  """

// The shop's people can only leave through the hall, which has one flight of stairs.
pub const shop_and_hall_plan = """
  area shop people=20
  area hall people=5
  exit street
  corridor door shop hall length=10 width=2
  stairs up hall street length=4 width=2
  """

// The hall has three flights of stairs, and the cellar's people can only leave by the ladder.
pub const hall_and_cellar_plan = """
  area hall people=90
  area cellar people=12
  exit street
  stairs west hall street length=9 width=2
  stairs east hall street length=18 width=3
  stairs north hall street length=13 width=1
  stairs ladder cellar hall length=4 width=1
  """

// Anyone who goes through the one-way gate can only leave by B.
pub const platform_plan = """
  area hall people=90
  area platform people=25
  junction lobby
  exit A
  exit B
  corridor link hall lobby length=15 width=2
  corridor gate lobby platform length=5 width=2 one-way
  stairs A hall A length=18 width=1.5
  stairs B platform B length=4 width=3
  sign hall link
  """

// Its signs send everyone up the narrower stairs.
pub const gates_and_cafe_plan = """
  area gates people=150
  area cafe people=40
  junction west
  junction east
  exit W
  exit E
  corridor west-walk gates west length=20 width=2
  corridor east-walk gates east length=30 width=3
  corridor cafe-door cafe east length=5 width=1
  stairs W west W length=9 width=1.5
  stairs E east E length=9 width=3
  sign gates west-walk
  sign east east-walk
  """

// The nearest-exit signs send both crowds the wrong way, and the best ones are hard to find.
pub const two_crowds_plan = """
  junction a1
  junction a2
  junction a3
  junction a4
  area b1 people=2000
  junction b2
  junction b3
  junction b4
  junction c1
  area c2 people=1200
  junction c3
  junction c4
  corridor a1-b1 a1 b1 length=15 width=4
  corridor a1-a2 a1 a2 length=25 width=2
  corridor a2-b2 a2 b2 length=15 width=4
  corridor a2-a3 a2 a3 length=40 width=3
  corridor a3-b3 a3 b3 length=40 width=3
  corridor a3-a4 a3 a4 length=30 width=2
  corridor a4-b4 a4 b4 length=25 width=6
  corridor b1-c1 b1 c1 length=50 width=3
  corridor b1-b2 b1 b2 length=40 width=6
  corridor b2-c2 b2 c2 length=35 width=3
  corridor b2-b3 b2 b3 length=30 width=3
  corridor b3-c3 b3 c3 length=15 width=2
  corridor b3-b4 b3 b4 length=30 width=2
  corridor b4-c4 b4 c4 length=25 width=6
  corridor c1-c2 c1 c2 length=25 width=3
  corridor c2-c3 c2 c3 length=25 width=4
  corridor c3-c4 c3 c4 length=40 width=6
  exit X1
  stairs X1 b3 X1 length=18 width=3
  exit X2
  stairs X2 a1 X2 length=18 width=2
  exit X3
  stairs X3 b1 X3 length=18 width=2
  """

pub const station_plan: [u8] = embed "../examples/station.plan"

// The signs that are proposed for the example station.
pub const station_signs = """
  sign gates west-1
  sign plaza main-2
  sign north-west A1
  sign north A2
  sign north-east A3
  sign east east-1
  sign south-west C1
  sign south south-1
  sign south-east C2
  sign ramen-street ramen-north
  sign food-hall food-south
  sign fashion-lane fashion-north

  """

// Corridors between two exits change nobody's route, but this many more make a district large.
pub fn street_lines(count: Int, ends: Str) -> Text {
  List.filled_by(count, at => "corridor street-{at} {ends} length=5 width=1\n").join("")
}
