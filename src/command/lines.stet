// The text format of netlists and captures: a net's name and its pattern on each line.
import io
import decode/netlists { NetPattern }
import decode/patterns
import ./messages { Failure, refused_line }

internal table LineError | message: Str {
  not_two_words          | "expected a net's name and its bits"
  bad_name               | "a net's name has to be printable UTF-8"
  bad_bits               | "the bits have to be 1 to 128 zeros and ones"
  hidden_line            | "a comment can't go on after a carriage return, so end lines with LF or CRLF"
}

// Returns none for a blank line or a comment. A comment's # has to stand alone, since some nets
// have names such as #RESET.
internal fn parse(line: [u8]) -> NetPattern? {
  // No text after a carriage return is skipped as part of a comment.
  claim if succeeds and result is none { not has_text_after_return(line) }

  words = line.words().list()
  if words.is_empty() { return none }
  if words[0] == "#".bytes {
    // Only a line feed ends a line, so the text after a carriage return would be lost with it.
    if line.trim().has('\r') { fail LineError.hidden_line }
    return none
  }

  [name, digits] = words else fail LineError.not_two_words
  net = name.utf8() else fail LineError.bad_name
  if not is_printable(net) { fail LineError.bad_name }
  NetPattern { net, pattern: patterns.parse(digits) else fail LineError.bad_bits }
}

// Somewhere after a #, there's a carriage return, and somewhere after that there's text.
spec fn has_text_after_return(line: [u8]) -> Bool {
  any text in 0..line.size {
    not line[text].is_space() and any end in 0..text { line[end] == '\r' and line[..end].has('#') }
  }
}

internal fn is_printable(name: Str) -> Bool {
  not name.char_list().any(c => c.is_unsafe_to_print())
}

internal fn format(entry: NetPattern) -> Text { "{entry.net} {entry.pattern.digits()}\n" }

// Reads captures in batches, so that lines that arrive together can share a sync.
internal type BatchReader { input: io.Reader, line_number: Size = 0, bad_line: Failure? = none }

internal fn BatchReader.new(take input: io.Reader) -> BatchReader { BatchReader { input } }

// Returns the captures that have arrived, and waits only if none has. A bad line ends its batch,
// and fails the next call.
internal fn BatchReader.next(edit self) -> List<NetPattern>? {
  var batch = List<NetPattern>()
  while @bad_line is none and (batch.is_empty() or @input.buffered().has('\n')) {
    line = @input.read_line() else break
    @line_number += 1
    parsed = parse(line) catch e {
      @bad_line = refused_line(@line_number, e.message)
      break
    }

    if parsed is some(entry) { batch.push(entry) }
  }

  if not batch.is_empty() { return batch }
  if @bad_line is some(refused) { fail refused }
  none
}

test "a line is a name and a pattern, with any spacing" {
  expect parse(each("CLK 0110", " CLK\t0110 ", "\rCLK\r0110\r"))?.pattern.digits() == "0110"
  expect parse("#RESET 01")?.net == "#RESET"
  expect parse(each("", "  ", "#", "# CLK 0110")) is none
  expect parse(each("CLK", "CLK 01 10", "#comment")) fails :not_two_words
  expect parse(each("#\rCLK 0110", "# a\r \t\rCLK 0110", "\r# a\r# b")) fails :hidden_line
  expect parse("CLK 012") fails :bad_bits
  expect parse([each(0x1b, 0xff), ' ', '0']) fails :bad_name
}

// An editor would show each part between carriage returns as a line of its own.
test "a line is skipped just when it would show as nothing, or as one comment" {
  pieces = ["#", " ", "\t", "\r", "A", "0"]
  for number in 0..pieces.size.pow(6) {
    line = number.to_radix(pieces.size, 6).bytes.map(digit => pieces[digit - '0']).join("")
    shown = line.split('\r').filter(part => not part.is_blank())
    is_comment = shown.first()?.words().first() == "#"

    if shown.is_empty() or is_comment and shown.size == 1 {
      expect parse(line) is none
    } else {
      is_skipped = (parse(line) is none) catch _ { false }
      expect not is_skipped
    }
  }
}
