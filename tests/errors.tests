// The errors' words, which a caller may show or log.

import firecode { Code, FrameError, SetupError, Tally }
import ./codes { shed_code }

fn refusal(set_up: fn() -> Code fails SetupError) -> Text? {
  _ = set_up() catch e { return "{e}" }
  none
}

test "a refusal says what the limit is" {
  expect refusal(() => Code.new(128, 33)) == "the burst length must be from 1 to 32 bits"
  expect refusal(() => Code.new(128, 8, detect_bits: 57))
    == "the length to detect must be from the burst length to 64 bits minus it"
  expect refusal(() => Code.new(23, 8)) == "the frame needs at least 24 bits to have room for data"
  expect refusal(() => Code.for_data(0, 32)) == "the data must be from 1 to 11274289137 bytes"
}

test "an empty buffer has the wrong number of bytes" {
  var frame = List<u8>(), tally = Tally.new(), words = ""
  _ = shed_code().mend(edit frame, edit tally) catch e { words = "{e}" }
  expect words == "the frame has the wrong number of bytes"
  expect (tally.wrong_size, tally.frames()) == (1, 1)
}

test "the error says what counts as a dead wire" {
  expect "{FrameError.dead_wire}"
    == "the frame is all zeros or all ones, apart from at most one burst within the designed "
      + "length, as from a cut or shorted wire"
}
