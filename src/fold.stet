// Merges several speakers' lines into one sequence, in which identical lines are shared.
//
// A plan says who speaks together at each step, and so how well the lines fold. But whatever it
// says, each speaker's lines come out complete and in order.

// A line that each of `speakers` sent `times` times in a row. A speaker is a transcript's position.
pub data Group { line: Str, speakers: List<Size>, times: Times }
pub type Times = Int where it >= 1

// What a reader who follows one speaker through the groups takes it to have sent.
pub spec fn replay(groups: [Group], speaker: Size) -> [Str] {
  last = groups.last() else return []
  before = replay(groups[..groups.size - 1], speaker)
  if last.speakers.has(speaker) { before + repeated(last.line, last.times) } else { before }
}

pub spec fn repeated(line: Str, times: Int) -> [Str] {
  if times <= 0 { [] } else { repeated(line, times - 1) + [line] }
}

// At each step of the plan, the first speaker's next line is shared by those of the step's speakers
// who have it next too. Any lines that the plan leaves out come at the end, unshared.
pub fn fold(transcripts: [List<Str>], plan: [List<Size>]) -> List<Group> {
  claim every speaker, lines in transcripts { replay(result, speaker) == lines }
  claim are_from(result, transcripts)

  var groups = List<Group>(), said: List<Size> = List.filled(transcripts.size, 0)
  for step in plan { take_step(edit groups, transcripts, edit said, step) }

  for speaker, lines in transcripts {
    invariant is_replayed(groups, transcripts, said) and are_from(groups, transcripts)
    invariant every earlier in 0..speaker { said[earlier] == transcripts[earlier].size }

    while said[speaker] < lines.size { take_step(edit groups, transcripts, edit said, [speaker]) }
  }

  groups
}

// No group has a line that nobody sent.
pub spec fn are_from(groups: [Group], transcripts: [List<Str>]) -> Bool {
  every group in groups {
    any lines in transcripts { lines.has(group.line) }
  }
}

// The groups hold exactly the first `said[speaker]` lines of each speaker.
spec fn is_replayed(groups: [Group], transcripts: [List<Str>], said: [Size]) -> Bool {
  said.size == transcripts.size and every speaker, lines in transcripts {
    said[speaker] <= lines.size and replay(groups, speaker) == lines[..said[speaker]]
  }
}

fn take_step(
  edit groups: List<Group>,
  transcripts: [List<Str>],
  edit said: List<Size>,
  step: [Size],
) {
  from transcripts

  proved require is_replayed(groups, transcripts, said) and are_from(groups, transcripts)
  claim is_replayed(groups, transcripts, said) and are_from(groups, transcripts)
  claim every speaker in 0..said.size { said[speaker] >= (old said)[speaker] }

  leader = step.first() else return
  line = transcripts[leader].get(said[leader]) else return
  speakers = advance(transcripts, edit said, step, line)
  add_line(edit groups, line, speakers)
}

// Moves each candidate past its next line if that is `line`, and returns those that moved.
fn advance(
  transcripts: [List<Str>],
  edit said: List<Size>,
  candidates: [Size],
  line: Str,
) -> List<Size> {
  proved require said.size == transcripts.size
  claim has_advanced(transcripts, old said, said, result, line)

  var moved = List<Size>()
  for speaker in candidates {
    invariant every earlier in moved { earlier <= moved[moved.size - 1] }

    // Taking them in rising order keeps a speaker that's listed twice from moving twice.
    is_new = moved.is_empty() or moved[moved.size - 1] < speaker
    if is_new and transcripts[speaker].get(said[speaker]) == line {
      said[speaker] += 1
      moved.push(speaker)
    }
  }

  moved
}

spec fn has_advanced(
  transcripts: [List<Str>],
  before: [Size],
  after: [Size],
  moved: [Size],
  line: Str,
) -> Bool {
  before.size == transcripts.size
    and after.size == transcripts.size
    and every speaker, lines in transcripts {
      if moved.has(speaker) {
        after[speaker] == before[speaker] + 1 and lines.get(before[speaker]) == line
      } else {
        after[speaker] == before[speaker]
      }
    }
}

// Adds a group, or counts the last one again if it's the same.
fn add_line(edit groups: List<Group>, line: Str, speakers: [Size]) {
  from line

  claim every i, group in groups { group.line == ((old groups).get(i)?.line else line) }
  claim every speaker: Size {
    replay(groups, speaker)
      == replay(old groups, speaker) + if speakers.has(speaker) { [line] } else { [] }
  }

  if edit groups.last() is some(last) and last.line == line and last.speakers == speakers {
    last.times += 1
  } else {
    groups.push(Group { line, speakers, times: 1 })
  }
}
