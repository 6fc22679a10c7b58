// The reasons for not carrying out an operator's line, and what the operator is told.
import ./noise
import ./selection

pub type Refusal =
  | not_a_command  // Only this one closes the connection.
  | no_selection
  | bad_selection(selection.Error)
  | bad_mask
  | bad_mark
  | bad_summary
  | bad_texts
  | too_many_records
  | no_record
  | record_outgrown
  | no_memory

pub fn Refusal.message(self) -> Text {
  match self {
    :not_a_command => "expected `watch SELECTION`"
    :no_selection => "send `watch SELECTION` first"
    :bad_selection(error) => error.message()
    :bad_mask => "a mask is `time`, `name`, `time,name` or `none`"
    :bad_mark => "that command is just one word"
    :bad_summary => "send `summary` or `summary without TEXTS`"
    :bad_texts => noise.rule
    :too_many_records => "too many operators have records"
    :no_record => "there's no record, so send `mark` first"
    :record_outgrown => "the record grew too large, and was dropped"
    :no_memory => "there isn't enough memory for a summary now"
  }
}
