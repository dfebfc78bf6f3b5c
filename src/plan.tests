const every_kind_of_line = """
  # A passage may come before its places, and before the pace that it takes.
  stairs 東階段 hall A1 length=9 width=2.4 one-way
  corridor door shop hall closed width=1.2 length=4.5 speed=0.8  # a ramp

  step 10
  walking stairs speed=0.5
  area shop people=40
  junction hall
  exit A1
  """

test "reads every kind of line" {
  expect parse(every_kind_of_line) == District {
    step: 10,
    places: [
      Place { name: "shop", people: 40, is_area: true },
      Place { name: "hall" },
      Place { name: "A1", is_exit: true },
    ],
    passages: [
      Passage {
        name: "東階段",
        kind: :stairs,
        from: 1,
        to: 2,
        length: 9,
        width: 2.4,
        pace: Pace { speed: 0.5, density: 2 },
        is_one_way: true,
      },
      Passage {
        name: "door",
        kind: :corridor,
        from: 0,
        to: 1,
        length: 4.5,
        width: 1.2,
        pace: Pace { speed: 0.8, density: 1.5 },
        is_closed: true,
      },
    ],
  }
}

test "a walking line keeps its own kind's usual value for what it leaves out" {
  district = parse("""
    walking corridor density=1
    walking stairs density=3
    exit a
    exit b
    corridor c a b length=1 width=1
    stairs s a b length=1 width=1
    """)
  expect district.passages.map(passage => passage.pace)
    == [Pace { speed: 1, density: 1 }, Pace { speed: 0.45, density: 3 }]
}

test "accepts a byte-order mark, CR LF, tabs and full-width spaces" {
  expect parse("\u{feff}area\u{3000}店\tpeople=3\r\n")
    == District { step: 5, places: [Place { name: "店", people: 3, is_area: true }], passages: [] }
}

// Everything that Unicode counts as the end of a line.
table Ending          | text: Str {
  lf                  | "\n"
  cr_lf               | "\r\n"
  cr                  | "\r"
  vertical_tab        | "\u{b}"
  form_feed           | "\u{c}"
  next_line           | "\u{85}"
  line_separator      | "\u{2028}"
  paragraph_separator | "\u{2029}"
}

test "every line counts, however it and the comments around it end" (lines: List<(Ending, Bool)>) {
  var text = "", places = List<Place>()
  for at, (ending, has_comment) in lines {
    text.add("area a{at} people=1{if has_comment { " # a note" } else { "" }}{ending.text}")
    places.push(Place { name: "a{at}", people: 1, is_area: true })
  }

  expect parse(text).places == places
  expect mistake_in("{text}junction") == "{lines.size + 3}: this junction line needs a name"
}

// What's wrong with these lines, when they follow two places named a and b.
fn mistake_in(lines: Str) -> Text {
  _ = parse("area a people=1\nexit b\n{lines}") catch e { return "{e.line_number}: {e.message}" }
  "nothing"
}

test "refuses a line that's missing a part or has one too many" {
  expect mistake_in("shop c").ends_with("corridor or stairs, not 'shop'")
  expect mistake_in("junction") == "3: this junction line needs a name"
  expect mistake_in("area c") == "3: this area line needs people="
  expect mistake_in("exit c people=4") == "3: people= doesn't belong on this exit line"
  expect mistake_in("exit c closed") == "3: 'closed' doesn't belong on this exit line"
  expect mistake_in("exit c\u{1b}") == "3: the line has a control character in it"
  expect mistake_in("walking lift") == "3: this walking line needs 'corridor' or 'stairs'"
  expect mistake_in("stairs s a")
    == "3: this stairs line needs a name and the two places that it joins"
  expect mistake_in("stairs s a b length=1") == "3: this stairs line needs width="
  expect mistake_in("stairs s a b length=1 width=1 clsoed")
    == "3: 'clsoed' doesn't belong on this stairs line"
}

test "refuses anything that's given twice" {
  expect mistake_in("\njunction a") == "4: there's already a place named 'a'"
  expect mistake_in("step 1\nstep 1") == "4: the step is given twice"
  expect mistake_in("walking stairs\nwalking stairs") == "4: walking stairs is given twice"
  expect mistake_in("area c people=1 people=2") == "3: people= is given twice"
  expect mistake_in("stairs s a b length=1 width=1\n".repeat(2))
    == "4: there's already a passage named 's'"
}

test "refuses numbers that are out of range" {
  expect mistake_in("step {each("0", "10001", "2.5")}").starts_with("3: the step has to be")
  expect mistake_in("area c people={each("-1", "1.5", "1000000001", "")}")
    .starts_with("3: people has to be")
  expect mistake_in("stairs s a b length=1 width={each("0", "-2", "1.0001", "10001", "2m")}")
    .starts_with("3: width has to be")
}

test "refuses a passage that leads nowhere or carries nobody" {
  expect mistake_in("stairs s a c length=1 width=1") == "3: no area, junction or exit is named 'c'"
  expect mistake_in("stairs s a a length=1 width=1") == "3: 's' joins a place to itself"
  expect mistake_in("stairs s a b length=1 width=1\nstep 1")
    == "3: 's' passes less than one person in a step of 1 s: use a longer step, or mark it closed"
  expect mistake_in("stairs s a b length=1 width=1 closed\nstep 1") == "nothing"
}

test "a sign may come before its place and its passage, and name a closed one from either end" {
  district = parse("sign shop door\nsign hall door\n{every_kind_of_line}")
  expect district.places.map(place => place.sign) == [1, 1, none]
}

test "refuses a sign that couldn't hang there" {
  passages = """
    junction c
    stairs up a b length=1 width=1
    corridor gate a c length=1 width=1 one-way {each("", "closed")}
    """
  for (lines, mistake) in [
    ("sign a gate", "nothing"),
    ("sign a", "6: this sign line needs a place and a passage"),
    ("sign a up b", "6: 'b' doesn't belong on this sign line"),
    ("sign a up width=1", "6: width= doesn't belong on this sign line"),
    ("sign up up", "6: no area, junction or exit is named 'up'"),
    ("sign a b", "6: no passage is named 'b'"),
    ("sign b up", "6: 'b' is an exit, so it has no sign"),
    ("sign a up\nsign a up", "7: there's already a sign at 'a'"),
    ("sign c up", "6: 'up' doesn't touch 'c'"),
    ("sign c gate", "6: the sign at 'c' points against the one-way 'gate'"),
  ] {
    expect mistake_in("{passages}\n{lines}") == mistake
  }
}

test "a damaged plan is read or refused, and never panics" (position: u16, new_byte: u8?) {
  var damaged = copy every_kind_of_line.bytes
  at = Int(position) % damaged.size
  if new_byte is some(byte) { damaged[at] = byte } else { damaged.truncate(at) }
  _ = parse(damaged.utf8_lossy()) catch e {
    expect 1 <= e.line_number <= 10
    return
  }
}
