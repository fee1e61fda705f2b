// Line endings and comments, which are the same in a plan and in a log.

// Returns the part of a line that's before any comment.
pub fn without_comment(line: Str) -> Str { line.cut('#').0.trim() }

// A CR comes between two things that are written, so its writer meant this as more than one line.
pub spec fn has_inner_cr(line: [u8]) -> Bool { line.trim().has('\r') }

// Lines are split at LF, but an editor may also begin a new one after any of these.
const other_endings: List<Text> = ["\r", "\u{b}", "\u{c}", "\u{85}", "\u{2028}", "\u{2029}"]

// Such a line has to be refused, since a comment in it would hide the lines that follow.
pub fn is_run_together(line: [u8]) -> Bool {
  claim if has_inner_cr(line) { result }

  written = line.trim()
  other_endings.any(ending => written.contains(ending))
}

pub const run_together_message =
  "several lines have run together. Save the file with Unix (LF) or Windows (CR LF) line endings"
