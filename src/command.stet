// Reads an operator's line as a command.
import ./mask { Mask }
import ./noise { Noise }
import ./refusal { Refusal }

pub type Command = blank | watch(selection: Text) | mask(Mask) | mark | summary(without: Noise?)

pub fn parse(line: [u8], has_selection: Bool) -> Command {
  match line.utf8_lossy().words().list() {
    [] => :blank
    ["watch", text] => :watch(text)
    ["mask" | "mark" | "summary", ..] if not has_selection => fail Refusal.no_selection
    ["mask", word] if mask.parse(word) is some(chosen) => :mask(chosen)
    ["mask", ..] => fail Refusal.bad_mask
    ["mark"] => :mark
    ["mark", ..] => fail Refusal.bad_mark
    ["summary"] => :summary(none)
    ["summary", "without", ..] => {
      rest = line.cut_bytes("without").1 else panic("the line has that word")
      :summary(noise.parse(rest) else fail Refusal.bad_texts)
    }
    ["summary", ..] => fail Refusal.bad_summary
    else => fail Refusal.not_a_command
  }
}
