fn cut(start: Frames, end: Frames, fade: Frames) -> Cut { Cut { take_id: 1, start, end, fade } }

test "a cut's two crossfades may meet, but not overlap" {
  fade_in = each(0..=10)
  first = cut(0, 100, fade: 0)
  middle = cut(50, 60, fade: fade_in)
  expect Passage([first, middle, cut(100, 200, fade: 10 - fade_in)]) succeeds
  expect Passage([first, middle, cut(100, 200, fade: 11 - fade_in)]) fails :bad_cut
}

test "a crossfade needs a cut before it, and frames on both sides of the join" {
  expect Passage([cut(10, 20, fade: 1)]) fails :bad_cut
  expect Passage([cut(0, 5, fade: 0), cut(5, 10, fade: 5)]) succeeds
  expect Passage([cut(0, 4, fade: 0), cut(5, 10, fade: 5)]) fails :bad_cut
  expect Passage([cut(0, 5, fade: 0), cut(4, 10, fade: 5)]) fails :bad_cut
  expect Passage([cut(0, 5, fade: 0), cut(5, 9, fade: 5)]) fails :bad_cut
}
