// Reads a file of rules a word at a time, as editors save it. The file may start with a byte order
// mark, and its comments needn't be UTF-8. A lone CR ends a line too, or a comment would swallow
// the rules after it. Only some editors show Unicode's other line breaks as such, so a comment that
// has one is refused.

import scan { ParseError }
import ./wording { Place }

const byte_order_mark = "\u{feff}"
const word_bytes = ascii_set_where(c => c is 'a'..='z' | 'A'..='Z' | '0'..='9' | '_' | '-' | '.')

// The next word is `file[start..end]`.
pub type Reader { pub readonly file: [u8], pub readonly start: Size, end: Size }
  where start <= end <= file.size
  claim @end == wording.word_end(@file, @start)

pub spec fn Reader.place(self) -> Place { Place { file: @file, at: @start } }

pub fn Reader.new(file: [u8]) -> Reader {
  claim result.place() == wording.first_place(file)

  read_from(file, if file.starts_with(byte_order_mark) { byte_order_mark.size } else { 0 })
}

fn read_from(file: [u8], offset: Size) -> Reader {
  require offset <= file.size
  claim result.file == file and offset <= result.start
  claim result.start == wording.word_start(file, offset)

  var start = offset, is_in_comment = false
  while file.get(start) is some(byte) {
    if is_in_comment and starts_with_odd_break(file[start..]) {
      return Reader { file, start, end: start + 1 }
    }

    is_in_comment = if is_in_comment { byte is not '\n' | '\r' } else { byte == '#' }
    if not is_in_comment and not byte.is_space() {
      return Reader { file, start, end: max(file.skip(start, word_bytes), start + 1) }
    }

    start += 1
  }

  Reader { file, start, end: start }
}

fn starts_with_odd_break(rest: [u8]) -> Bool {
  ["\u{b}", "\u{c}", "\u{85}", "\u{2028}", "\u{2029}"].any(odd => rest.starts_with(odd))
}

pub fn Reader.remaining(self) -> Size { @file.size - @start }

// Returns the next word, which is empty at the end of the file.
pub fn Reader.word(self) -> [u8] {
  claim result == @place().word()

  @file[@start..@end]
}

// Returns the next word, if it can be a name.
pub fn Reader.name(self) -> Text? {
  claim if result is some(name) { name.bytes == @place().word() and @remaining() > 0 }

  if word_bytes.has(try @file.get(@start)) { @word().utf8() } else { none }
}

pub fn Reader.advance(edit self) {
  claim @place() == (old self).place().next()
  claim @remaining() <= max((old self).remaining() - 1, 0)

  self = read_from(@file, @end)
}

// Moves past the next word if it's this one.
pub fn Reader.eat(edit self, word: Str) -> Bool {
  if @word() != word.bytes { return false }
  @advance()
  true
}

// Returns an error at the next word.
pub fn Reader.error(self, complaint: Str) -> ParseError {
  is_unseen = starts_with_odd_break(@file[@start..])
  message = if is_unseen { "only LF or CR can end a line" } else { complaint }
  before = @file[..@start].utf8_lossy()
    .trim_prefix(byte_order_mark)
    .replace("\r\n", "\n")
    .replace("\r", "\n")
  position = scan.position(before, before.size)
  ParseError { message, offset: @start, line: position.line, column: position.column }
}
