// Lemmas that a record's numbers can stand in for its lines.
part of record

// Searching each text once leaves out the same lines as searching each line would.
proof fn filters_alike(numbers: [Number], texts: [Text], is_noise: [Bool], noise: Noise) {
  require is_noise.size == texts.size, every number in numbers { number < texts.size }
  require every i, text in texts { is_noise[i] == not noise.spares(text) }
  claim spelled(numbers.filter(number => not is_noise[Int(number)]), texts)
    == spelled(numbers, texts).filter(line => noise.spares(line))

  if numbers.size > 0 {
    filters_alike(numbers[..numbers.size - 1], texts, is_noise, noise)
  }
}

// Going by their numbers calls the same nodes different as going by their lines would.
pub proof fn numbers_tell_lines_apart(record: Record, a: Text, b: Text) {
  require record.transcripts.has(a), record.transcripts.has(b)
  claim (record.transcripts[a] == record.transcripts[b])
    == (record.lines_from(a) == record.lines_from(b))
}

pub proof fn numbers_tell_lines_left_apart(record: Record, noise: Noise, a: Text, b: Text) {
  require record.lines_left(noise, a).size > 0, record.lines_left(noise, b).size > 0
  claim (record.without(noise)[a] == record.without(noise)[b])
    == (record.lines_left(noise, a) == record.lines_left(noise, b))
}

// If the rows give just the lines that are left, those that aren't left are those that aren't
// shown.
proof fn counts_lines_not_shown(
  record: Record,
  left: Map<Text, List<Number>>,
  rows: [reading.Row],
) {
  require every node: Text {
    credited_to(rows, node).size == (left.get(node)?.size else 0)
  }

  spec nodes = record.transcripts.keys()
  claim nodes.sum(node => record.transcripts[node].size - (left.get(node)?.size else 0))
    == nodes.sum(node => record.lines_from(node).size - credited_to(rows, node).size)
}
