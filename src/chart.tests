test "bars stand over their sizes, and the tallest fills the chart" {
  var frame = Frame.new((columns, 2)), dots = List<Dot>()
  for (width, count) in [(60, 8), (65, 3), (69, 3), (70, 1), (299, 4)] {
    dots.grow_by(count, Dot { width, color: :red })
  }

  expect draw_bars(edit frame, 0, 0, 2, dots) == 8
  lines = frame.text().lines().map(line => Text(line.trim_end()))
  expect lines == ["█▄", "██▂" + " ".repeat(44) + "█"]
}

test "any marbles can be charted, at any height" (widths: List<Width>, rows: u8) {
  var frame = Frame.new((columns, 5))
  expect draw_bars(edit frame, 0, 0, rows, widths.map(width => Dot { width, color: :red })) >= 4
}
