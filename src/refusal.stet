// Why a lesson is refused, once each of its options has been read and found to be in range.
import system
import ./losses { ScriptError }
import ./protocol { Strategy }
import ./simulation { max_repeats }
import ./size_limit { max_bytes }

pub type Refusal =
  | not_utf8
  | bad_script(ScriptError)
  | unknown_strategy
  | too_few_bits(Strategy, widest_window: Int)
  | too_many_repeats(Strategy)
  | picture_too_large
  | text_too_large

// These words are all the program's own, and a ScriptError quotes any of the user's.
pub Refusal is Shown {
  fn text(self) -> LogLine { system.unquoted_line(@words()) }
}

fn Refusal.words(self) -> Text {
  megabytes = max_bytes / 1_000_000
  match self {
    :not_utf8 => "the message isn't UTF-8"
    :bad_script(problem) => "--lose: {problem}"
    :unknown_strategy => "--only: each name has to be stop-and-wait, go-back-N or selective-repeat"
    :too_few_bits(strategy, widest_window) => "--bits: too few to tell the pieces apart under {strategy.textbook_name}. Give more, or a --window of at most {widest_window}"
    :too_many_repeats(strategy) => "{strategy.title} would take more than {max_repeats.with_commas()} repeats. Lose less, or give a longer --timeout"
    :picture_too_large =>
      "the picture would be over {megabytes} MB. Send fewer envelopes, or use --text"
    :text_too_large => "the text would be over {megabytes} MB. Send fewer envelopes"
  }
}
