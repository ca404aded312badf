// One line of a scenario file: a keyword, and then fields such as `wind=4..16kn`.
import unicode
import ./units { Measure, Reading, Span }

pub data BadScenario { problem: Text }

// Reading a field removes it, so that `finish` can refuse a misspelled one.
pub type Entry { line_number: Int, pub readonly keyword: Text, fields: Map<Text, Text> }

// Returns none for a line that's blank or only a comment. A comment begins at a word that starts
// with #, so that a name can have one.
pub fn Entry.parse(line_number: Int, line: Str) -> Entry? {
  var words = unicode.words(line)
  if words.find_where(word => word.starts_with("#")) is some(comment) { words.truncate(comment) }
  var entry = Entry { line_number, keyword: try words.first(), fields: Map() }
  for word in words[1..] {
    (key, some(value)) = word.cut('=') else fail entry.error("expected name=value, not {word}")
    if entry.fields.has(key) { fail entry.error("{key} is given twice") }
    entry.fields[key] = value
  }

  entry
}

pub fn Entry.error(self, problem: Str) -> BadScenario {
  BadScenario { problem: "line {@line_number}: {problem}" }
}

pub fn Entry.has(self, key: Str) -> Bool { @fields.has(key) }

pub fn Entry.text(edit self, key: Str) -> Text {
  @fields.swap_remove(key) else fail @error("{@keyword} needs {key}=")
}

pub fn Entry.reading(edit self, key: Str, measure: Measure) -> Reading {
  text = @text(key)
  measure.read(text) catch e { fail @error("{key} {e.problem}") }
}

pub fn Entry.span(edit self, key: Str, measure: Measure, fallback: F64? = none) -> Span {
  if not @has(key) and fallback is some(value) { return Span.exactly(value) }
  @reading(key, measure).span
}

pub fn Entry.value(edit self, key: Str, measure: Measure, fallback: F64? = none) -> F64 {
  span = @span(key, measure, fallback)
  if span.low != span.high { fail @error("{key} must be one value, not a range") }
  span.low
}

pub fn Entry.finish(self) {
  if @fields.keys().first() is some(key) { fail @error("{@keyword} has no field named {key}") }
}
