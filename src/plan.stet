// Chooses who speaks together at each step of a fold.
//
// The shortest plan is NP-hard to find, so this is greedy. A line is *ready* when everyone who has
// yet to say it has it next, and saying it then costs nobody a chance to share it. When no line is
// ready, it has to guess. Each way of guessing is poor on some input, so it tries both. Both are
// poor when speakers begin again, but then the longest transcript is a plan for them all.

// Which line goes first when none is ready.
type Guess =
  | earliest  // The speakers disagree about the order, so take what most nodes put earliest.
  | repeated  // A text that's used again only makes it look so. Take the earliest such text.

// Steps in a row that have the same text and speakers make one row of a report.
data Draft { steps: List<List<Size>> = [], row_count: Int = 0, has_guessed: Bool = false }

// A line of a transcript. Its speaker has sent the same text `repeat` times before, and `is_last`
// means that it doesn't send it again.
data Turn { text_id: Size, repeat: Size, is_last: Bool = false }

// Where a line comes in the transcripts of the nodes that sent it.
data Positions { sum: Int = 0, node_count: Int = 0 }

fn Positions.mean(self) -> F64 { F64(@sum) / F64(@node_count) }

// The speakers of one text.
data Tally {
  unfinished: Size = 0,             // how many have yet to send it for the last time
  waiting: List<Size> = [],         // those who have it next
  positions: List<Positions> = [],  // one for each repeat
  earliest: Candidate? = none,      // of those who have begun to wait since the last guess
}

// A speaker whose next line isn't ready. It's out of date once the speaker has fewer turns left.
data Candidate { is_preferred: Bool, position: F64, speaker: Size, turns_left: Size }

type Planner {
  guess: Guess,
  turns: List<List<Turn>> = [],  // each speaker's remaining lines, with the next one last
  tallies: List<Tally> = [],     // by text id

  // Taking the newest first keeps a speaker's own run of lines together.
  ready: List<Size> = [],

  // A text's speakers all say it together, so a guess only needs its earliest. With thousands of
  // speakers, a candidate for each of their lines would take most of the time and memory.
  candidates: Heap<Candidate> = Heap(),
  unlisted: List<Size> = [],  // the texts whose earliest is yet to be added to `candidates`
}

// Returns the speakers of each step, in rising order. `weights` has the number of nodes that each
// transcript stands for.
pub fn plan(transcripts: [List<Str>], weights: [Size]) -> List<List<Size>> {
  require weights.size == transcripts.size, weights.all(weight => weight > 0)

  first = draft(transcripts, weights, :earliest)
  if not first.has_guessed { return first.steps }
  best = shorter(first, draft(transcripts, weights, :repeated))
  longest = transcripts.max_by(lines => lines.size) else panic("a guess needs speakers")
  if best.row_count <= longest.size { return best.steps }
  follow(longest, transcripts) else best.steps
}

fn shorter(take first: Draft, take second: Draft) -> Draft {
  if second.row_count < first.row_count { second } else { first }
}

// A step for each line of `script`, or none unless it has all of each speaker's lines, in order. It
// works back from the end, so a boot that was begun again is shared where it ran to its end.
fn follow(script: [Str], transcripts: [List<Str>]) -> List<List<Size>>? {
  var lines_left = transcripts.map(lines => lines.size), waiting = Map<Str, List<Size>>()
  for speaker, lines in transcripts {
    if lines.last() is some(line) { waiting.get_or_insert(line, []).push(speaker) }
  }

  var steps = List<List<Size>>()
  for _, line in reverse script {
    speakers = (waiting.swap_remove(line) else []).sorted()
    for speaker in speakers {
      lines_left[speaker] -= 1
      earlier = transcripts[speaker].get(lines_left[speaker] - 1) else continue
      waiting.get_or_insert(earlier, []).push(speaker)
    }

    steps.push(speakers)
  }

  steps.reverse()
  if waiting.is_empty() { steps } else { none }
}

fn draft(transcripts: [List<Str>], weights: [Size], guess: Guess) -> Draft {
  var planner = Planner.new(transcripts, weights, guess), drafted = Draft {}
  var last_text_id: Size? = none
  loop {
    ready = planner.ready.pop()
    text_id = ready else (planner.guess_text() else break)
    if ready is none { drafted.has_guessed = true }
    speakers = planner.say(text_id)
    if text_id != last_text_id or drafted.steps.last() != speakers { drafted.row_count += 1 }
    drafted.steps.push(speakers)
    last_text_id = text_id
  }

  drafted
}

fn Planner.new(transcripts: [List<Str>], weights: [Size], guess: Guess) -> Planner {
  var planner = Planner { guess }, text_ids = Map<Str, Size>()
  for speaker, lines in transcripts {
    var ids = List<Size>()
    for line in lines { ids.push(text_ids.get_or_insert(line, text_ids.size)) }

    planner.tallies.grow_to(text_ids.size, Tally {})
    planner.add_speaker(ids, weights[speaker])
  }

  for speaker in reverse 0..transcripts.size { planner.line_up(speaker) }

  planner
}

fn Planner.add_speaker(edit self, text_ids: [Size], weight: Size) {
  var turns = List<Turn>(), latest_turn = Map<Size, Size>()
  for position, text_id in text_ids {
    repeat = if latest_turn.get(text_id) is some(at) { turns[at].repeat + 1 } else { 0 }
    latest_turn[text_id] = position
    turns.push(Turn { text_id, repeat })

    edit positions = @tallies[text_id].positions
    if repeat == positions.size { positions.push(Positions {}) }
    positions[repeat].sum += position * weight
    positions[repeat].node_count += weight
  }

  for text_id, at in latest_turn {
    turns[at].is_last = true
    @tallies[text_id].unfinished += 1
  }

  turns.reverse()
  @turns.push(turns)
}

// Has a speaker wait to say its next line, if it has one.
fn Planner.line_up(edit self, speaker: Size) {
  Turn { text_id, repeat, .. } = @turns[speaker].last() else return
  edit tally = @tallies[text_id]
  tally.waiting.push(speaker)
  if tally.waiting.size == tally.unfinished {
    @ready.push(text_id)
  } else {
    candidate = Candidate {
      is_preferred: @guess is :repeated and tally.positions.size > 1,
      position: tally.positions[repeat].mean(),
      speaker,
      turns_left: @turns[speaker].size,
    }

    if tally.earliest is none { @unlisted.push(text_id) }
    if tally.earliest is some(other) and is_earlier(other, candidate) { return }
    tally.earliest = candidate
  }
}

fn is_earlier(a: Candidate, b: Candidate) -> Bool {
  (not a.is_preferred, a.position, a.speaker) < (not b.is_preferred, b.position, b.speaker)
}

// Chooses a text when none is ready. Returns none when every speaker has finished.
fn Planner.guess_text(edit self) -> Size? {
  while @unlisted.pop() is some(text_id) {
    if @tallies[text_id].earliest.take() is some(candidate) {
      @candidates.push(candidate, is_earlier)
    }
  }

  loop {
    Candidate { speaker, turns_left, .. } = try @candidates.pop(is_earlier)
    if @turns[speaker].size == turns_left { return @turns[speaker][turns_left - 1].text_id }
  }
}

// Moves everyone who is waiting to say a text on to their next line, and returns them.
fn Planner.say(edit self, text_id: Size) -> List<Size> {
  edit tally = @tallies[text_id]
  speakers = replace(edit tally.waiting, []).sorted()
  tally.earliest = none
  for speaker in speakers {
    turn = @turns[speaker].pop() else panic("a waiting speaker has a next line")
    if turn.is_last { tally.unfinished -= 1 }
  }

  for _, speaker in reverse speakers { @line_up(speaker) }

  speakers
}
