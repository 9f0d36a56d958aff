// What's wrong with the folder or one of its files, in words for the user.
import io
import json
import scan

pub data Problem { message: Text }

// Does the work, and returns the reason if it fails.
pub fn failure_of(work: fn() fails Problem | io.Error) -> Text? {
  work() catch e {
    return match e {
      Problem(problem) => problem.message
      io.Error(error) => error.unquoted()
    }
  }

  none
}

pub fn Problem.at(file_name: Str, bytes: [u8], offset: Size, reason: Str) -> Problem {
  Problem {
    message: "{file_name}, line {scan.position(bytes.utf8_lossy(), offset).line}: {reason}",
  }
}

// An error's own text is for a log, and hides the key.
pub fn Problem.of_json(file_name: Str, bytes: [u8], error: json.Error) -> Problem {
  reason = error.public_message()
  offset = error.offset else return Problem { message: "{file_name}: {reason}" }
  Problem.at(file_name, bytes, offset, reason)
}
