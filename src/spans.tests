const size = 24

type Small = Int where 0 <= it < size

test "a set of spans agrees with a list of flags" (
  added: List<(Small, Small)>,
  start: Small,
  end: Small,
) {
  var set = Spans(), flags = List.filled(size, false)
  for (from, to) in added {
    set.add(Span { start: from, end: to })
    for at in from..to { flags[at] = true }

    inside = flags[start..max(start, end)]
    expect set.covers(Span { start, end }) == not inside.has(false)
    expect set.overlaps(Span { start, end }) == inside.has(true)
    expect set.count_lacking(Span { start, end }) == inside.count(flag => not flag)
    expect flags[start..].find(false) == set.next_gap(start) - start
    gaps = set.gaps_in(Span { start, end })
    for at, flag in flags {
      expect gaps.any(gap => gap.start <= at < gap.end) == (start <= at < end and not flag)
    }

    expect set.count() == flags.count(flag => flag)
  }
}

test "runs that touch become one" {
  var set = Spans()
  for position in [5, 3, 4] { set.add(Span.at(position)) }
  expect set.runs == [Span { start: 3, end: 6 }]
}

test "removing a span leaves just the rest" (
  added: List<(Small, Small)>,
  start: Small,
  end: Small,
) {
  var set = Spans()
  for (from, to) in added { set.add(Span { start: from, end: to }) }
  var rest = copy set
  rest.remove(Span { start, end })
  for at in 0..size {
    expect rest.covers(Span.at(at)) == (set.covers(Span.at(at)) and not (start <= at < end))
  }
}
