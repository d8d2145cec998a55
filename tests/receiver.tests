// What a receiver makes of a frame, for the tests that don't need to keep the mended copy.

import firecode { Burst, Code, FrameError, Tally }

pub type Answer = clean | mended(Burst) | rejected(FrameError)

// Also checks that `locate` and `mend` agree, and that a rejected frame is left as it came.
pub fn answer(code: Code, arrived: [u8], edit tally: Tally) -> Answer {
  var frame = copy arrived
  located = as_answer(code.locate(frame)) catch e { Answer.rejected(e) }
  mended = as_answer(code.mend(edit frame, edit tally)) catch e { Answer.rejected(e) }
  expect mended == located
  if mended is :rejected(_) { expect frame == arrived }
  mended
}

pub fn is_rejected(code: Code, arrived: [u8]) -> Bool {
  var tally = Tally.new()
  answer(code, arrived, edit tally) is :rejected(_)
}

fn as_answer(burst: Burst?) -> Answer {
  if burst is some(found) { :mended(found) } else { :clean }
}
