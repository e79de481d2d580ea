// What a file of rules says. The claims about compiling are stated in these terms, and the parser
// shares none of this code.

// The start of a word in a file, or the file's end.
pub spec data Place { file: List<u8>, at: Int }

// An editor may have put a byte order mark before it.
pub spec fn first_place(file: [u8]) -> Place {
  Place { file, at: word_start(file, if file.starts_with("\u{feff}") { 3 } else { 0 }) }
}

// A word is a run of the bytes that names have, or any one other byte. It's empty at the end.
pub spec fn Place.word(self) -> [u8] {
  if 0 <= @at < @file.size { @file[@at..word_end(@file, @at)] } else { [] }
}

pub spec fn Place.next(self) -> Place {
  Place { file: @file, at: word_start(@file, word_end(@file, @at)) }
}

const name_bytes = ascii_set("abcdefghijklmnopqrstuvwxyzABCDEFGHIJKLMNOPQRSTUVWXYZ0123456789_-.")

pub spec fn word_end(file: [u8], at: Int) -> Int {
  if 0 <= at < file.size { max(file.skip(at, name_bytes), at + 1) } else { at }
}

// Only spaces and comments lie between words.
pub spec fn word_start(file: [u8], from: Int) -> Int { skip_blanks(file, from, false) }

pub spec fn skip_blanks(file: [u8], at: Int, is_in_comment: Bool) -> Int {
  decreases max(file.size - at, 0)

  if not 0 <= at < file.size { return at }
  match file[at] {
    '\n' | '\r' => skip_blanks(file, at + 1, false)
    '#' => skip_blanks(file, at + 1, true)
    ' ' | '\t' | 0x0c => skip_blanks(file, at + 1, is_in_comment)
    else => if is_in_comment { skip_blanks(file, at + 1, true) } else { at }
  }
}
