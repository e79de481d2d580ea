// A draft as the planning tool hands it over, before its text is known to be UTF-8.

import ./draft { Command, DraftError }

// A Command whose text may be any bytes.
pub data RawCommand {
  name: [u8],
  kind: [u8],
  track: [u8],
  shortest: Int,
  longest: Int,
  not_before: Int,
  waits_for: [[u8]],
  usual: Int? = none,
}

pub spec fn RawCommand.is_text(self) -> Bool {
  is_utf8(@name)
    and is_utf8(@kind)
    and is_utf8(@track)
    and every name in @waits_for { is_utf8(name) }
}

pub spec fn RawCommand.matches(self, command: Command) -> Bool {
  command.name.bytes == @name
    and command.kind.bytes == @kind
    and command.track.bytes == @track
    and command.shortest == @shortest
    and command.longest == @longest
    and command.not_before == @not_before
    and command.usual == @usual
    and command.waits_for.size == @waits_for.size
    and every at, name in command.waits_for { name.bytes == @waits_for[at] }
}

// `at` is the command's position, for a refusal.
pub fn RawCommand.decode(self, at: Size) -> Command fails DraftError {
  claim if @is_text() {
    succeeds and @matches(result)
  } else {
    fails DraftError { mistake: :not_utf8, command, .. } and command == at
  }

  name = text_of(@name, at, "name")
  kind = text_of(@kind, at, "kind")
  track = text_of(@track, at, "track")
  var waits_for = List<Text>()
  for awaited in @waits_for { waits_for.push(text_of(awaited, at, "wait")) }
  Command {
    name,
    kind,
    track,
    shortest: @shortest,
    longest: @longest,
    not_before: @not_before,
    waits_for,
    usual: @usual,
  }
}

// The message gives the command's position, since its name may be the text at fault.
fn text_of(bytes: [u8], at: Size, field: Str) -> Text fails DraftError {
  bytes.utf8() else fail DraftError {
    mistake: :not_utf8,
    command: at,
    message: "command {at} has a {field} that isn't UTF-8",
  }
}
