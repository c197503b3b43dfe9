// A caption's timeline as it's drawn and described, with its cycles and held frames set apart.
import ./timing { Beat, Span }

pub data Segment { part: Int, start: Int, frames: Int, is_held: Bool = false }

// More cycles than this would be too thin to see, so they're drawn as one block.
const most_cycles_drawn = 60

pub fn segments(beats: [Beat], spans: [Span]) -> List<Segment> {
  var found = List<Segment>(), start = 0
  for part, span in spans {
    cycles = span.playing / beats[part].frames
    pieces = if beats[part].pace == :cycle and cycles <= most_cycles_drawn { cycles } else { 1 }
    for piece in 0..pieces {
      frames = span.playing / pieces
      found.push(Segment { part, start: start + piece * frames, frames })
    }

    found.push(Segment { part, start: start + span.playing, frames: span.held, is_held: true })
    start += span.frames()
  }

  found.filter(segment => segment.frames > 0)
}

pub fn what_became_of(beat: Beat, span: Span) -> Text {
  if span.frames() == beat.longest { return "At its longest" }
  if span.frames() == 0 { return "No time for it" }
  cycles = (span.playing / beat.frames).with_noun("cycle", "cycles")
  match beat.pace {
    :fixed => "Same as the original"
    :hold => "Held still"
    :drift if span.playing == beat.frames => "At its shortest"
    :drift => "Stretched to {span.playing * 100 / beat.frames}%"
    :cycle if span.playing == 0 => "Held, as no cycle fits"
    :cycle if span.held == 0 => cycles
    :cycle => "{cycles}, then {span.held} held"
  }
}
