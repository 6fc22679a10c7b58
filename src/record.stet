// The lines that an operator has been given since its mark, for a summary of them all.
//
// Each text is kept once, and a node's transcript has only the numbers of its texts.
import ./report { Post, find_voices, gather, split_lines }

// A summary takes time and memory for every line, and much more for one that doesn't fold. So a
// record's size counts the lines that no other node has sent in the same place. Each may need a row
// of its own, unless it repeats its node's last line.
const max_lines = 5_000_000
const max_size = 48 << 20
const row_overhead = 64
const repeat_size = 16

// A text's position among a record's texts.
type Number = u32

// A text, and how many lines a node had sent before it.
data Place { position: u32, text: Number }

pub type Record {
  watched: Frozen<Set<Text>>,
  texts: Set<Text> = Set(),
  transcripts: Map<Text, List<Number>> = Map(),
  places: Set<Place> = Set(),
  line_count: Size = 0,
  pub readonly size: Size = 0,
}

// What some posts add to a record. It's worked out apart from the record, since another thread can
// read that but not change it.
pub type Growth {
  texts: Set<Text> = Set(),
  transcripts: Map<Text, List<Number>> = Map(),
  places: Set<Place> = Set(),
  line_count: Size = 0,
  size: Size = 0,
}

pub fn Record.new(watched: Frozen<Set<Text>>) -> Record { Record { watched } }

// Returns none if the posts would take the record past a limit.
pub fn Record.growth(self, posts: [Frozen<Post>]) -> Growth? {
  require posts.all(post => @watched.has(post.node))

  var growth = Growth {}
  for node, transcript in gather(posts) {
    lines = split_lines(transcript)
    growth.line_count += lines.size
    if @line_count + growth.line_count > max_lines { return none }

    numbers = @number_lines(edit growth.texts, lines)
    growth.size += @size_of(edit growth.places, node, lines, numbers)
    if @size + growth.size > max_size { return none }
    growth.transcripts[node] = numbers
  }

  growth
}

// A text that the record doesn't have gets the number that it will have once `new_texts` are added.
fn Record.number_lines(self, edit new_texts: Set<Text>, lines: [Str]) -> List<Number> {
  var numbers = List<Number>()
  for line in lines {
    if @texts.position(line) is some(number) {
      numbers.push(u32(number))
    } else {
      new_texts.add(line)
      numbers.push(u32(@texts.size + (new_texts.position(line) else panic("it was just added"))))
    }
  }

  numbers
}

// Returns how much a node's next lines add to the record's size.
fn Record.size_of(
  self,
  edit new_places: Set<Place>,
  node: Str,
  lines: [Str],
  numbers: [Number],
) -> Size {
  earlier = @transcripts.get(node)
  start = earlier?.size else 0
  var size: Size = 0, previous: Number? = earlier?.last()
  for i, text in numbers {
    place = Place { position: u32(start + i), text }
    if not @places.has(place) and new_places.add(place) {
      size += if previous == text { repeat_size } else { lines[i].size + row_overhead }
    }

    previous = text
  }

  size
}

// The growth has to have been worked out for the record as it is now.
pub fn Record.add(edit self, growth: Growth) {
  @texts.add_all(growth.texts)
  for node, numbers in growth.transcripts { @transcripts.get_or_insert(node, []).extend(numbers) }

  @places.add_all(growth.places)
  @line_count += growth.line_count
  @size += growth.size
}

// One report of all the lines. `held` has the nodes whose lines may be waiting.
pub fn Record.summary(self, held: Set<Text>) -> Text {
  voices = find_voices(@transcripts)
  lines = voices.map(voice => voice.transcript.map(number => @texts.key_at(Int(number))[..]))
  report.write(@watched, @transcripts, voices, lines, held)
}

// About how much memory making the summary takes.
pub fn Record.summary_memory(self) -> Size { 56 * @line_count + 3 * @size }
