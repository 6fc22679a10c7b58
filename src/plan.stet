// Chooses who speaks together at each step of a fold.
//
// The shortest plan is NP-hard to find, so this is greedy. A line is *ready* when everyone who has
// yet to say it has it next, and saying it then costs nobody a chance to share it. When no line is
// ready, the speakers disagree about the order, and the line that most nodes have next goes first.

// A line of a transcript. `is_last` means that its speaker doesn't send that text again.
data Turn { text_id: Size, is_last: Bool }

// The speakers of one text.
data Tally {
  unfinished: Size = 0,      // how many have yet to send it for the last time
  waiting: List<Size> = [],  // those who have it next
  weight: Size = 0,          // the number of nodes that `waiting` stands for
}

data Candidate { weight: Size, text_id: Size }

type Planner {
  turns: List<List<Turn>> = [],  // each speaker's remaining lines, with the next one last
  weights: List<Size>,
  tallies: List<Tally> = [],  // by text id

  // Taking the newest first keeps a speaker's own run of lines together.
  ready: List<Size> = [],

  // Has an entry for each text that's waiting but not ready, and some entries that are out of date.
  candidates: Heap<Candidate> = Heap(),
}

// Returns the speakers of each step, in rising order. `weights` has the number of nodes that each
// transcript stands for.
pub fn plan(transcripts: [List<Str>], weights: [Size]) -> List<List<Size>> {
  require weights.size == transcripts.size, weights.all(weight => weight > 0)

  var planner = Planner.new(transcripts, weights), steps = List<List<Size>>()
  while planner.choose_text() is some(text_id) { steps.push(planner.say(text_id)) }

  steps
}

fn Planner.new(transcripts: [List<Str>], weights: [Size]) -> Planner {
  var planner = Planner { weights }, text_ids = Map<Str, Size>()
  for lines in transcripts {
    var turns = List<Turn>(), seen = Set<Size>()
    for _, line in reverse lines {
      text_id = text_ids.get_or_insert(line, planner.tallies.size)
      if text_id == planner.tallies.size { planner.tallies.push(Tally {}) }
      is_last = seen.add(text_id)
      if is_last { planner.tallies[text_id].unfinished += 1 }
      turns.push(Turn { text_id, is_last })
    }

    planner.turns.push(turns)
  }

  for speaker in reverse 0..transcripts.size { planner.line_up(speaker) }

  planner
}

// Has a speaker wait to say its next line, if it has one.
fn Planner.line_up(edit self, speaker: Size) {
  Turn { text_id, .. } = @turns[speaker].last() else return
  edit tally = @tallies[text_id]
  tally.waiting.push(speaker)
  tally.weight += @weights[speaker]
  if tally.waiting.size == tally.unfinished {
    @ready.push(text_id)
  } else {
    @candidates.push(Candidate { weight: tally.weight, text_id }, is_heavier)
  }
}

fn is_heavier(a: Candidate, b: Candidate) -> Bool {
  a.weight > b.weight or (a.weight == b.weight and a.text_id < b.text_id)
}

// Returns none when every speaker has finished.
fn Planner.choose_text(edit self) -> Size? {
  if @ready.pop() is some(text_id) { return text_id }
  loop {
    Candidate { weight, text_id } = try @candidates.pop(is_heavier)
    if weight == @tallies[text_id].weight { return text_id }
  }
}

// Moves everyone who is waiting to say a text on to their next line, and returns them.
fn Planner.say(edit self, text_id: Size) -> List<Size> {
  edit tally = @tallies[text_id]
  speakers = replace(edit tally.waiting, []).sorted()
  tally.weight = 0
  for speaker in speakers {
    turn = @turns[speaker].pop() else panic("a waiting speaker has a next line")
    if turn.is_last { tally.unfinished -= 1 }
  }

  for _, speaker in reverse speakers { @line_up(speaker) }

  speakers
}
