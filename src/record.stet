// The lines that an operator has been given since its mark, for a summary of them all.
//
// Each text is kept once, and a node's transcript has only the numbers of its texts.
import ./noise { Noise }
import ./outliers
import ./reading { credited_to, is_called, lines_of, rows_of }
import ./report { Post, find_voices, gather, sent_by, split_lines }

part proofs/record

// A summary takes time and memory for every line, and much more for one that doesn't fold. So a
// record's size counts the lines that no other node has sent at the same position. Each may need a
// row of its own, unless it repeats its node's last line.
const max_lines = 5_000_000
const max_size = 48 << 20
const row_overhead = 64
const repeat_size = 16

// The memory that making a summary takes, as measured on the largest records. If no two nodes are
// alike, each line is held as a number, as a slice of its text and as a turn in the plan, even if
// it folds. A line that the size counts also becomes a step of the fold, and a row of a text that's
// copied as it grows. With much larger figures, the largest summary couldn't be made in 1 GiB.
const summary_bytes_per_line = 56
const summary_bytes_per_size = 3

// A text's position among a record's texts.
type Number = u32

// A text, and how many lines a node had sent before it.
data Occurrence { position: u32, text: Number }

pub type Record {
  watched: Frozen<Set<Text>>,
  texts: Set<Text> = Set(),
  transcripts: Map<Text, List<Number>> = Map(),
  occurrences: Set<Occurrence> = Set(),
  line_count: Size = 0,
  pub readonly size: Size = 0,
}
  claim every node, _ in @transcripts { @watched.has(node) }
  claim are_numbered(@transcripts, @texts.size) and are_lines(@texts)
  claim @line_count <= 5_000_000 and @size <= 48 << 20

// What some posts add to a record. It's worked out apart from the record, since another thread can
// read that but not change it.
pub type Growth {
  first_number: Size,  // how many texts the record has
  texts: Set<Text> = Set(),
  transcripts: Map<Text, List<Number>> = Map(),
  occurrences: Set<Occurrence> = Set(),
  line_count: Size = 0,
  size: Size = 0,
}
  claim are_numbered(@transcripts, @first_number + @texts.size) and are_lines(@texts)

spec fn are_numbered(transcripts: Map<Text, List<Number>>, text_count: Int) -> Bool {
  every _, numbers in transcripts {
    numbers.size > 0 and every number in numbers { number < text_count }
  }
}

spec fn are_lines(texts: Set<Text>) -> Bool {
  every text in texts { not text.has('\n') }
}

spec fn spelled(numbers: [Number], texts: [Text]) -> [[u8]] {
  numbers.map(number => if number < texts.size { texts[Int(number)].bytes } else { [] })
}

// All the lines that the record has for a node.
pub spec fn Record.lines_from(self, node: Text) -> [[u8]] {
  spelled(@transcripts.get(node) else [], @texts.keys())
}

// Those of them that aren't noise.
pub spec fn Record.lines_left(self, noise: Noise, node: Text) -> [[u8]] {
  @lines_from(node).filter(line => noise.spares(line))
}

// The lines that a growth of this record has for a node.
pub spec fn Record.lines_in(self, growth: Growth, node: Text) -> [[u8]] {
  spelled(growth.transcripts.get(node) else [], @texts.keys() + growth.texts.keys())
}

pub fn Record.new(watched: Frozen<Set<Text>>) -> Record {
  claim every node: Text { result.lines_from(node).size == 0 }

  Record { watched }
}

// Returns none if the posts would take the record past a limit.
pub fn Record.growth(self, posts: [Frozen<Post>]) -> Growth? {
  claim if result is some(growth) {
    every node: Text { @lines_in(growth, node) == lines_of(sent_by(posts, node)) }
  }

  transcripts = gather(posts)
  var growth = Growth { first_number: @texts.size }
  for node, transcript in transcripts {
    invariant growth.first_number == @texts.size
    invariant are_numbered(growth.transcripts, @texts.size + growth.texts.size)
      and are_lines(growth.texts)
    invariant every other: Text {
      if transcripts.get(other) is some(sent) and not _rest.has(other) {
        @lines_in(growth, other) == lines_of(sent)
      } else {
        not growth.transcripts.has(other)
      }
    }

    lines = split_lines(transcript)
    growth.line_count += lines.size
    if @line_count + growth.line_count > max_lines { return none }

    numbers = @number_lines(edit growth.texts, lines)
    growth.size += @size_of(edit growth.occurrences, node, lines, numbers)
    if @size + growth.size > max_size { return none }
    growth.transcripts[node] = numbers
  }

  growth
}

// A text that the record doesn't have gets the number that it will have once `new_texts` are added.
fn Record.number_lines(self, edit new_texts: Set<Text>, lines: [Str]) -> List<Number> {
  proved require are_lines(new_texts) and every line in lines { not line.has('\n') }
  claim are_lines(new_texts) and new_texts.keys().starts_with((old new_texts).keys())
  claim every number in result { number < @texts.size + new_texts.size }
  claim spelled(result, @texts.keys() + new_texts.keys()) == lines

  var numbers = List<Number>()
  for done, line in lines {
    invariant numbers.size == done and every i, number in numbers {
      number < @texts.size + new_texts.size
        and (@texts.keys() + new_texts.keys())[Int(number)] == lines[i]
    }

    if @texts.position(line) is some(number) {
      numbers.push(u32(number))
    } else {
      new_texts.add(line)
      numbers.push(u32(@texts.size + (new_texts.position(line) else panic("it was just added"))))
    }
  }

  numbers
}

// Returns how much a node's next lines add to the record's size.
fn Record.size_of(
  self,
  edit new_occurrences: Set<Occurrence>,
  node: Str,
  lines: [Str],
  numbers: [Number],
) -> Size {
  earlier = @transcripts.get(node)
  start = earlier?.size else 0
  var size: Size = 0, previous: Number? = earlier?.last()
  for i, text in numbers {
    occurrence = Occurrence { position: u32(start + i), text }
    if not @occurrences.has(occurrence) and new_occurrences.add(occurrence) {
      size += if previous == text { repeat_size } else { lines[i].size + row_overhead }
    }

    previous = text
  }

  size
}

// The growth has to have been worked out for the record as it is now.
pub fn Record.add(edit self, growth: Growth) {
  require growth.first_number == @texts.size and not growth.texts.any(text => @texts.has(text))
  require growth.transcripts.all((node, _) => @watched.has(node))
  require @line_count + growth.line_count <= max_lines and @size + growth.size <= max_size
  claim every node: Text {
    @lines_from(node) == (old self).lines_from(node) + (old self).lines_in(growth, node)
  }

  @texts.add_all(growth.texts)
  prove @texts.keys() == (old @texts).keys() + growth.texts.keys()
  for node, numbers in growth.transcripts { @transcripts.get_or_insert(node, []).extend(numbers) }

  @occurrences.add_all(growth.occurrences)
  @line_count += growth.line_count
  @size += growth.size
}

// One report of all the lines. `held` has the nodes whose lines may be waiting.
pub fn Record.summary(self, held: Set<Text>) -> Text {
  spec rows = rows_of(result)
  claim every node: Text { credited_to(rows, node) == @lines_from(node) }
  claim every node: Text {
    is_called(rows, "silent", node)
      == (@watched.has(node) and not held.has(node) and @lines_from(node).size == 0)
  }

  claim every node: Text {
    is_called(rows, "unsure", node)
      == (@watched.has(node) and held.has(node) and @lines_from(node).size == 0)
  }

  claim every node in @watched { reading.is_accounted_for(rows, node) }
  claim every node: Text {
    is_called(rows, "different", node) == outliers.is_different(@transcripts, node)
  }

  claim result.ends_with("end\n") and rows.size > 0 and rows[rows.size - 1].kind == "end"
  claim every row in rows[..rows.size - 1] { report.is_labeled(row, @watched) }
  claim every row in rows { row.kind != "noise" }

  @write_report(@transcripts, noisy: Set(), held: held)
}

pub data Filtered { report: Text, left_out: Size }

// The summary without the lines that are noise.
pub fn Record.summary_without(self, noise: Noise, held: Set<Text>) -> Filtered {
  spec rows = rows_of(result.report)
  claim every node: Text { credited_to(rows, node) == @lines_left(noise, node) }

  // Nothing that the operator asked to leave out is shown.
  claim every row in rows {
    if row.kind == "line" { noise.spares(row.text) }
  }

  // Each recorded line is either shown or counted.
  claim result.left_out
    == @transcripts.keys().sum(node => @lines_from(node).size - credited_to(rows, node).size)

  // Leaving out a node's lines never makes it look as if it had sent none.
  claim every node: Text {
    is_called(rows, "noise", node)
      == (@lines_from(node).size > 0 and @lines_left(noise, node).size == 0)
  }

  claim every node: Text {
    is_called(rows, "silent", node)
      == (@watched.has(node) and not held.has(node) and @lines_from(node).size == 0)
  }

  claim every node: Text {
    is_called(rows, "unsure", node)
      == (@watched.has(node) and held.has(node) and @lines_from(node).size == 0)
  }

  claim every node in @watched { reading.is_accounted_for(rows, node) }
  claim every node: Text {
    is_called(rows, "different", node) == outliers.is_different(@without(noise), node)
  }

  claim result.report.ends_with("end\n") and rows.size > 0 and rows[rows.size - 1].kind == "end"
  claim every row in rows[..rows.size - 1] { report.is_labeled(row, @watched) }

  left = @without(noise)
  text = @write_report(left, noisy: @speakers_not_in(left), held: held)
  left_out =
    @transcripts.keys().sum(node => @transcripts[node].size - (left.get(node)?.size else 0))
  proof counts_lines_not_shown(self, left, rows_of(text))
  Filtered { report: text, left_out }
}

// The report of some of the record's lines. `noisy` has the nodes whose lines were all left out.
fn Record.write_report(
  self,
  transcripts: Map<Text, List<Number>>,
  noisy: Set<Text>,
  held: Set<Text>,
) -> Text {
  proved require are_numbered(transcripts, @texts.size)
  proved require every node, _ in transcripts { @watched.has(node) }
  proved require every node in noisy { @watched.has(node) and not transcripts.has(node) }
  claim every node: Text {
    credited_to(rows_of(result), node) == spelled(transcripts.get(node) else [], @texts.keys())
  }

  voices = find_voices(transcripts)
  prove every voice in voices {
    any _, numbers in transcripts { numbers == voice.transcript }
  }

  lines = voices.map(voice => voice.transcript.map(number => @texts.key_at(Int(number))[..]))
  prove every speaker, voice in voices {
    lines[speaker] == spelled(voice.transcript, @texts.keys())
  }

  prove every node, numbers in transcripts {
    any voice in voices { voice.transcript == numbers and voice.nodes.has(node) }
  }

  report.write(@watched, transcripts, voices, lines, noisy, held)
}

fn Record.speakers_not_in(self, left: Map<Text, List<Number>>) -> Set<Text> {
  claim every node: Text {
    result.has(node) == (@transcripts.has(node) and not left.has(node))
  }

  Set.of(@transcripts.keys().filter(node => not left.has(node)))
}

// The transcripts without the noise, of the nodes that have any lines left.
fn Record.without(self, noise: Noise) -> Map<Text, List<Number>> {
  claim every node: Text { result.has(node) == (@lines_left(noise, node).size > 0) }
  claim every node, numbers in result {
    spelled(numbers, @texts.keys()) == @lines_left(noise, node)
      and every number in numbers { number < @texts.size }
  }

  is_noise = @texts.map(text => noise.is_in(text))
  var left = Map<Text, List<Number>>()
  for node, numbers in @transcripts {
    proof filters_alike(numbers, @texts.keys(), is_noise, noise)
    kept = numbers.filter(number => not is_noise[Int(number)])
    if not kept.is_empty() { left[node] = kept }
  }

  left
}

// About how much memory making the summary takes.
pub fn Record.summary_memory(self) -> Size {
  summary_bytes_per_line * @line_count + summary_bytes_per_size * @size
}
