// Every pair of ends that a person could mean by the text. A single number is both ends.
fn meanings_of(text: Str) -> List<(F64, F64)> {
  var meanings = List<(F64, F64)>()
  if text.to_float() is some(value) { meanings.push((value, value)) }
  for dots in ["..", "..."] {
    for at in 0..text.size {
      low = text[..at].to_float() else continue
      high = text[at..].strip_prefix(dots)?.to_float() else continue
      meanings.push_unique((low, high))
    }
  }

  meanings
}

test "a run of digits and dots is only read as the one thing that it can mean" {
  var texts: List<Text> = [""]
  for _ in 0..7 {
    texts = texts.flat_map(text => "05.".char_list().map(last => "{text}{last}"))
    for text in texts {
      span = Measure.hours.read("{text}h").span catch _ { continue }
      expect (text, meanings_of(text)) == (text, [(span.low, span.high)])
    }
  }
}
