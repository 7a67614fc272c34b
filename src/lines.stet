// The lines that replies are made of. The spec functions read a reply as a client would, so that
// claims can be about the bytes that are sent.

// Ends each line with a newline.
pub fn join(lines: [Text]) -> Text {
  claim if every line in lines { not line.has('\n') } {
    are_in(result) == lines.map(line => line.bytes)
  }

  claim result.is_empty() == lines.is_empty()

  var text = ""
  for done, line in lines {
    invariant if every each in lines { not each.has('\n') } {
      text.parts('\n') == lines[..done].map(each => each.bytes) + [[]]
    }

    proof one_more_line(text, line)
    text.add(line)
    text.push('\n')
  }

  text
}

// Makes one line of two words and some numbers, as in `verse finished 5 1`.
pub fn row(first: Str, second: Str, numbers: [Int]) -> Text {
  claim if is_word(first) and is_word(second) { is_row(result, first, second, numbers) }

  var line = "{first} {second}"
  for number in numbers { line.add(" {number}") }

  line
}

pub spec fn is_row(line: [u8], first: [u8], second: [u8], numbers: [Int]) -> Bool {
  words = line.parts(' ')
  not line.has('\n')
    and words.size == 2 + numbers.size
    and words[0] == first
    and words[1] == second
    and every at, number in numbers { parsed_int(words[2 + at]) == number }
}

// A text's lines. Anything after the last newline counts as one too.
pub spec fn are_in(text: [u8]) -> [[u8]] {
  parts = text.parts('\n')
  if parts.last() is some(last) and last.is_empty() { parts[..parts.size - 1] } else { parts }
}

proof fn one_more_line(text: [u8], line: [u8]) {
  claim if not line.has('\n') and (text.is_empty() or text.last() == '\n') {
    (text + line + ['\n']).parts('\n') == text.parts('\n')[..text.parts('\n').size - 1] + [line, []]
  }

  // The text splits at its last newline, which leaves an empty last part.
  if text.size > 0 and text.last() == '\n' { parts_join(text[..text.size - 1], '\n', []) }
}

pub spec fn is_word(text: [u8]) -> Bool { not text.has(' ') and not text.has('\n') }

// Reads START-END.
pub spec fn range_in(word: [u8]) -> (Int, Int)? {
  (start, end) = word.cut('-')
  (try parsed_int(start), try parsed_int(try end))
}
