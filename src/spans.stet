// Sets of frames or blocks, kept as runs, so that a take that's all exact is one entry however
// long it is.
import server/store
import ./lines

const max_position = 1 << 40

pub type Position = Int where 0 <= it <= max_position

// From `start` up to but not including `end`. It's empty unless `start` is less.
pub data Span { start: Position, end: Position }

pub fn Span.at(position: Position) -> Span {
  require position < max_position

  Span { start: position, end: position + 1 }
}

pub fn Span.size(self) -> Size { max(@end - @start, 0) }

pub fn Span.to_word(self) -> Text {
  claim lines.range_in(result) is some((start, end)) and start == @start and end == @end
  claim lines.is_word(result)

  "{@start}-{@end}"
}

pub type Spans { pub readonly runs: List<Span> = [] }
  // The runs are in order, and no two touch.
  claim every run in @runs { run.start < run.end }
  claim every i in 1..@runs.size { @runs[i - 1].end < @runs[i].start }

pub Spans is store.Row

pub fn Spans.new() -> Spans { Spans {} }

pub spec fn Spans.holds(self, position: Int) -> Bool {
  any run in @runs { run.start <= position < run.end }
}

pub spec fn Spans.holds_all_of(self, other: Spans) -> Bool {
  every position: Int {
    if other.holds(position) { @holds(position) }
  }
}

// Since no two runs touch, a stretch with no gap can't be shared between them.
pub proof fn stretch_is_in_one_run(set: Spans, start: Int, end: Int) {
  claim if start < end and every position in start..end { set.holds(position) } {
    any run in set.runs { run.start <= start and end <= run.end }
  }

  prove every run in set.runs { not set.holds(run.end) }
}

// The number of runs that lie wholly before `position`.
fn Spans.count_ended_by(self, position: Int) -> Size {
  claim result <= @runs.size
  claim every i in 0..@runs.size { (i < result) == (@runs[i].end <= position) }

  @runs.partition_point(run => run.end <= position)
}

fn Spans.count_started_before(self, position: Int) -> Size {
  claim result <= @runs.size
  claim every i in 0..@runs.size { (i < result) == (@runs[i].start < position) }

  @runs.partition_point(run => run.start < position)
}

// The first position from `from` on that isn't in the set.
pub fn Spans.next_gap(self, from: Position) -> Position {
  claim result >= from and not @holds(result)
  claim every position in from..result { @holds(position) }

  if @runs.get(@count_ended_by(from)) is some(run) and run.start <= from { run.end } else { from }
}

pub fn Spans.covers(self, span: Span) -> Bool {
  claim result == every position in span.start..span.end { @holds(position) }

  @next_gap(span.start) >= span.end
}

pub fn Spans.overlaps(self, span: Span) -> Bool {
  claim result == any position in span.start..span.end { @holds(position) }

  run = @runs.get(@count_ended_by(span.start)) else return false
  first_held = max(run.start, span.start)
  prove @holds(first_held)
  first_held < span.end
}

// The parts of `span` that aren't in the set, in order.
pub fn Spans.gaps_in(self, span: Span) -> List<Span> {
  claim every gap in result { gap.start < gap.end }
  claim every position: Int {
    (any gap in result { gap.start <= position < gap.end })
      == (span.start <= position < span.end and not @holds(position))
  }

  var gaps = List<Span>(), start = span.start
  first = @count_ended_by(span.start)
  for done, run in @runs[first..] {
    invariant start == if done == 0 { span.start } else { @runs[first + done - 1].end }
    invariant every position: Int {
      (any gap in gaps { gap.start <= position < gap.end })
        == (span.start <= position < min(start, span.end) and not @holds(position))
    }

    if run.start >= span.end { break }
    if start < run.start { gaps.push(Span { start, end: run.start }) }
    start = run.end
  }

  if start < span.end { gaps.push(Span { start, end: span.end }) }
  gaps
}

// How many positions of `span` aren't in the set.
pub fn Spans.count_lacking(self, span: Span) -> Position {
  var lacking = 0, start = span.start
  for run in @runs[@count_ended_by(span.start)..] {
    invariant 0 <= lacking <= min(start, span.end)

    if run.start >= span.end { break }
    lacking += Span { start, end: run.start }.size()
    start = max(start, run.end)
  }

  lacking + Span { start, end: span.end }.size()
}

// Where the last run ends, or 0 if there are none.
pub fn Spans.end(self) -> Position { @runs.last()?.end else 0 }

pub fn Spans.count(self) -> Position {
  var count = 0
  for at, run in @runs {
    invariant 0 <= count <= if at == 0 { 0 } else { @runs[at - 1].end }

    count += run.size()
  }

  count
}

pub fn Spans.add(edit self, span: Span) {
  claim every position: Int {
    @holds(position) == ((old self).holds(position) or span.start <= position < span.end)
  }

  if span.start >= span.end { return }

  // The runs from `first` up to `after` touch the span, and merge with it.
  first = @count_ended_by(span.start - 1)
  after = @count_started_before(span.end + 1)
  merged = if first == after {
    span
  } else {
    Span { start: min(span.start, @runs[first].start), end: max(span.end, @runs[after - 1].end) }
  }

  @runs.remove_range(first, after)
  @runs.insert(first, merged)
}

pub fn Spans.remove(edit self, span: Span) {
  var rest = Spans()
  for run in @runs {
    rest.add(Span { start: run.start, end: min(run.end, span.start) })
    rest.add(Span { start: max(run.start, span.end), end: run.end })
  }

  self = rest
}
