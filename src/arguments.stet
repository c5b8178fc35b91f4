// The order in which a trip's arguments were typed. The command's own options can't say whether a
// --leave came before OWNER or after it, so the arguments are parsed again here, as one sequence.
import cli

// This has to take every option that `trip` does.
data Sequence { strings: Text, log: Text, words: List<Word> }
type Word = operand(Text) | leave(Text)

Sequence is cli.Cli { strings as "-s --strings", log as "-l --log" }
Word is cli.Cli { operand as "WORD", leave as "--leave" }

// Returns the first string to request that follows both OWNER and a later --leave. Whoever typed it
// may have meant to leave it.
pub fn first_late_request(arguments: [Str]) -> Text? {
  var operand_count = 0, follows_leave = false
  for word in cli.parse<Sequence>("pots", arguments).words {
    match word {
      :leave(_) => follows_leave = operand_count >= 2  // The first two are `trip` and OWNER.
      :operand(name) if follows_leave => return name
      :operand(_) => operand_count += 1
    }
  }

  none
}
