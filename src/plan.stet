// Reads a planner's text file into a District. README.md describes the format.
import unicode
import ./district { District, Kind, Measure, Pace, Passage, People, Place, Seconds, Thousandths }

const usual_step: Seconds = 5

pub data Mistake { line_number: Int, message: Text }

// One line: a keyword, then names and flags, and values such as width=3. Each part is removed as
// it's read, so that whatever is left over can be refused.
type Line { number: Int, keyword: Str, words: Deque<Str>, values: Map<Text, Text> }

fn Line.mistake(self, message: Str) -> Mistake { Mistake { line_number: @number, message } }

// Returns none for a line that holds only space or a comment.
fn split_line(number: Int, text: Str) -> Line? {
  words = unicode.words(text.cut('#').0)
  var line = Line { number, keyword: try words.first(), words: Deque(), values: Map() }
  if words.any(word => word.char_list().any(char => char.is_unsafe_to_print())) {
    fail line.mistake("the line has a control character in it")
  }

  for word in words[1..] {
    if word.cut('=') is (key, some(value)) {
      if line.values.has(key) { fail line.mistake("{key}= is given twice") }
      line.values[key] = value
    } else {
      line.words.push_back(word)
    }
  }

  line
}

fn Line.word(edit self, what: Str) -> Text {
  @words.pop_front() else fail @mistake("this {@keyword} line needs {what}")
}

fn Line.flag(edit self, name: Str) -> Bool {
  is_given = @words.any(word => word == name)
  @words.retain(word => word != name)
  is_given
}

// The value is required unless there's a usual one.
fn Line.measure(edit self, key: Str, usual: Measure? = none) -> Measure {
  text = @values.swap_remove(key) else {
    return usual else fail @mistake("this {@keyword} line needs {key}=")
  }

  if Thousandths.read(text) is some(number) and Measure.of(number) is some(measure) {
    return measure
  }

  fail @mistake("{key} has to be a number from 0.001 to 10000, with at most three decimals")
}

fn Line.pace(edit self, usual: Pace) -> Pace {
  Pace { speed: @measure("speed", usual.speed), density: @measure("density", usual.density) }
}

fn Line.people(edit self) -> People {
  text = @values.swap_remove("people") else fail @mistake("this area line needs people=")
  if text.to_int() is some(number) and People.of(number) is some(people) { return people }
  fail @mistake("people has to be a whole number from 0 to 1000000000")
}

fn Line.finish(self) {
  if @words.first() is some(word) {
    fail @mistake("'{word}' doesn't belong on this {@keyword} line")
  }

  if @values.keys().first() is some(key) {
    fail @mistake("{key}= doesn't belong on this {@keyword} line")
  }
}

// What has been read so far.
type Draft {
  step: Seconds? = none,
  paces: Map<Kind, Pace> = Map(),
  places: List<Place> = [],
  place_numbers: Map<Text, Size> = Map(),
  passages: List<Passage> = [],
  passage_numbers: Map<Text, Size> = Map(),
}

fn Draft.read_step(edit self, edit line: Line) {
  if @step is not none { fail line.mistake("the step is given twice") }
  if line.word("a number of seconds").to_int() is some(number)
      and Seconds.of(number) is some(step) {
    @step = step
  } else {
    fail line.mistake("the step has to be a whole number of seconds from 1 to 10000")
  }
}

fn Draft.read_walking(edit self, edit line: Line) {
  kind = Kind.from_name(line.word("'corridor' or 'stairs'"))
    else fail line.mistake("this walking line needs 'corridor' or 'stairs'")
  if @paces.has(kind) { fail line.mistake("walking {kind.name} is given twice") }
  @paces[kind] = line.pace(kind.usual_pace)
}

fn Draft.read_place(edit self, edit line: Line) {
  name = line.word("a name")
  if @place_numbers.has(name) { fail line.mistake("there's already a place named '{name}'") }
  is_area = line.keyword == "area"
  people = if is_area { line.people() } else { 0 }
  @place_numbers[name] = @places.size
  @places.push(Place { name, people, is_area, is_exit: line.keyword == "exit" })
}

fn Draft.place_named(self, name: Str, line: Line) -> Size {
  @place_numbers.get(name) else fail line.mistake("no area, junction or exit is named '{name}'")
}

fn Draft.read_end(self, edit line: Line) -> Size {
  name = line.word("a name and the two places that it joins")
  @place_named(name, line)
}

fn Draft.read_passage(edit self, edit line: Line, kind: Kind) {
  name = line.word("a name and the two places that it joins")
  if @passage_numbers.has(name) {
    fail line.mistake("there's already a passage named '{name}'")
  }

  passage = Passage {
    name,
    kind,
    from: @read_end(edit line),
    to: @read_end(edit line),
    length: line.measure("length"),
    width: line.measure("width"),
    pace: line.pace(@paces.get(kind) else kind.usual_pace),
    is_one_way: line.flag("one-way"),
    is_closed: line.flag("closed"),
  }

  if passage.from == passage.to { fail line.mistake("'{name}' joins a place to itself") }
  step = @step else usual_step
  if not passage.is_closed and passage.capacity(step) < 1 {
    fail line.mistake(
      "'{name}' passes less than one person in a step of {step} s: use a longer step, or mark it closed"
    )
  }

  @passage_numbers[name] = @passages.size
  @passages.push(passage)
}

fn Draft.read_sign(edit self, edit line: Line) {
  place_name = line.word("a place and a passage")
  passage_name = line.word("a place and a passage")
  place = @place_named(place_name, line)
  number = @passage_numbers.get(passage_name)
    else fail line.mistake("no passage is named '{passage_name}'")
  if @places[place].is_exit {
    fail line.mistake("'{place_name}' is an exit, so it has no sign")
  }

  if @places[place].sign is not none {
    fail line.mistake("there's already a sign at '{place_name}'")
  }

  passage = @passages[number]
  if place != passage.from and place != passage.to {
    fail line.mistake("'{passage_name}' doesn't touch '{place_name}'")
  }

  if passage.is_one_way and place == passage.to {
    fail line.mistake("the sign at '{place_name}' points against the one-way '{passage_name}'")
  }

  @places[place].sign = number
}

// Whatever an editor may show as the end of a line has to end a comment, or it would hide the next.
fn is_line_ending(char: Char) -> Bool {
  char is '\n' | '\r' | '\u{b}' | '\u{c}' | '\u{85}' | '\u{2028}' | '\u{2029}'
}

pub fn parse(text: Str) -> District {
  plain_text = text.trim_prefix("\u{feff}").replace("\r\n", "\n")
  var draft = Draft {}, passage_lines = List<(Line, Kind)>(), sign_lines = List<Line>()
  for index, line_text in unicode.split_where(plain_text, is_line_ending) {
    var line = split_line(index + 1, line_text) else continue

    // Passages and signs wait until the rest has been read, so that lines can come in any order.
    if Kind.from_name(line.keyword) is some(kind) {
      passage_lines.push((line, kind))
      continue
    }

    if line.keyword == "sign" {
      sign_lines.push(line)
      continue
    }

    match line.keyword {
      "step" => draft.read_step(edit line)
      "walking" => draft.read_walking(edit line)
      "area" | "junction" | "exit" => draft.read_place(edit line)
      else => fail line.mistake(
        "a line begins with step, walking, area, junction, exit, sign, corridor or stairs, not '{line.keyword}'"
      )
    }

    line.finish()
  }

  for edit (line, kind) in passage_lines {
    draft.read_passage(edit line, kind)
    line.finish()
  }

  for edit line in sign_lines {
    draft.read_sign(edit line)
    line.finish()
  }

  District { step: draft.step else usual_step, places: draft.places, passages: draft.passages }
}
