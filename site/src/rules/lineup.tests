import ./samples { measured, plain }

// A line of a list, crowded into the first few seconds. The sample needs 40 frames.
data Line { start: u8?, frames: u8, has_out: Bool, is_named: Bool }

fn Line.length(self) -> Int { 1 + @frames % 64 }

fn Line.entry(self) -> Entry {
  name = if @is_named { "Ada" } else { "" }
  start = @start else return Entry { name, time: "{@length()}f" }
  counting = plain().counting()
  entry = Entry { name, start: counting.write(start) }
  if @has_out {
    Entry { ..entry, end: counting.write(@length() + start) }
  } else {
    Entry { ..entry, time: "{@length()}f" }
  }
}

fn Line.shows_at(self, frame: Int) -> Bool {
  @start is some(start) and start <= frame < @length() + start
}

fn captions_of(entries: [Entry]) -> List<Caption> {
  line_up(Rig(plain()), entries, entries.map(entry => measured(entry.name)))
}

// Goes through the edit a frame at a time, and returns a line's number and the frames it shares.
fn first_sharing(line: Line, own: Int, lines: [Line]) -> (Int, Int)? {
  for index, other in lines {
    shared = List.filled_by(400, it => it).count(it => line.shows_at(it) and other.shows_at(it))
    if index != own and shared > 0 { return (index + 1, shared) }
  }

  none
}

test "each caption names the first that it shares a frame with" (lines: List<Line>) {
  for index, caption in captions_of(lines.map(line => line.entry())) {
    met = first_sharing(lines[index], index, lines)
    expect caption.overlap.map(it => (it.number, it.frames)) == met
    expect caption.is_ready()
      == (met is none and lines[index].is_named and lines[index].length() >= 40)
  }
}

test "a longer time is offered just if there's room for it" (lines: List<Line>) {
  entries = lines.map(line => line.entry())
  captions = captions_of(entries)
  for index, line in lines {
    advice = advise(captions[index], entries[index], Rig(plain()), captions)
    expect advice?.time == if line.length() < 40 { "1.60 s" } else { none }
    obstacle = (advice else continue).obstacle
    expect obstacle == first_sharing(Line { ..line, frames: 39 }, index, lines)
      .map(((number, _)) => Obstacle.caption(number, entries[number - 1].name))
  }
}

test "nor is one that would take the Out to 24 hours" {
  (start, obstacle) = each(("23:59:58:09", none), ("23:59:58:10", some(Obstacle.end_of_day)))
  entry = Entry { name: "Ada", start, time: "1" }
  captions = captions_of([entry])
  expect advise(captions[0], entry, Rig(plain()), captions) == Advice { time: "1.60 s", obstacle }
}

// What may be in the cell for an In, an Out or a screen time.
type Cell = empty | garbled | frames(u8) | hours(u8)

fn Cell.written(self, write: fn(Int) -> Text) -> Text {
  match self {
    :empty => ""
    :garbled => "1:00:00;00"
    :frames(count) => write(count % 64)
    :hours(count) => write(Int(count % 24) * 90_000)
  }
}

test "whatever a line has, a time is offered just if it loses nothing that's written" (
  start: Cell,
  end: Cell,
  time: Cell,
) {
  counting = plain().counting()
  entry = Entry {
    name: "Ada",
    start: start.written(frame => counting.write(frame)),
    end: end.written(frame => counting.write(frame)),
    time: time.written(frames => "{frames}f"),
  }

  captions = captions_of([entry])
  (caption, placement) = (captions[0], captions[0].placement)
  is_offered =
    not caption.is_ready() and placement.fault is none and (placement.slot?.frames() else 0) <= 40
  expect advise(caption, entry, Rig(plain()), captions)
    == if is_offered { Advice { time: "1.60 s", obstacle: none } } else { none }
}
