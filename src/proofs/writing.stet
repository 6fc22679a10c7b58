// The steps of the proof that a row reads back.
part of writing

proof fn one_more_line(text: [u8], line: [u8]) {
  require is_whole(text), not line.has('\n')
  claim lines_of(text + line + ['\n']) == lines_of(text) + [line]
}

proof fn first_word(word: [u8], rest: [u8]) {
  require not word.has(' ')
  claim reading.next_word(word + [' '] + rest) == (word, rest)
  claim reading.next_word(word) == (word, [])
}

proof fn number_is_word(n: Int) {
  require 0 <= n <= 0x7fff_ffff_ffff_ffff
  claim is_word(signed_decimal(n)) and parsed_int(signed_decimal(n)) == some(n)
}

proof fn line_row_reads_back(count: Size, range: [u8], times: Times, text: [u8], line: [u8]) {
  require is_word(range), not text.has('\n')
  require line
    == "line " + signed_decimal(count) + " " + range + " x" + signed_decimal(times) + " " + text
  claim not line.has('\n')
  claim read_row(line) == Row { kind: "line", count, range, times, text }

  number_is_word(count)
  from_times = ("x" + signed_decimal(times)) + [' '] + text
  from_range = range + [' '] + from_times
  from_count = signed_decimal(count) + [' '] + from_range
  prove line == "line" + [' '] + from_count
  first_word("x" + signed_decimal(times), text)
}

proof fn outlier_row_reads_back(kind: [u8], count: Size, range: [u8], line: [u8]) {
  require is_word(kind), is_word(range)
  require line == kind + " " + signed_decimal(count) + " " + range
  claim not line.has('\n')
  claim read_row(line).kind == kind
    and read_row(line).count == count
    and read_row(line).range == range

  number_is_word(count)
  from_count = signed_decimal(count) + [' '] + range
  prove line == kind + [' '] + from_count
}
