// Merges runs of neighboring pieces. While the runs move forward, each takes only a few merges on
// average, however long it is.
part of tallies

// A run is split at the pivot. `left[n]` merges the n pieces before the pivot, and `right` merges
// those from the pivot up to `end`.
type Slider {
  pieces: List<Tally>,
  pivot: Size = 0,
  end: Size = 0,
  left: List<Tally> = [Tally {}],
  right: Tally = Tally {},
}
  claim 0 <= @left.size - 1 <= @pivot <= @end <= @pieces.size
  claim every n, tally in @left { is_run(tally, @pieces, @pivot - n, @pivot) }
  claim is_run(@right, @pieces, @pivot, @end)

fn Slider.merge(edit self, from: Size, to: Size) -> Tally {
  proved require from <= to <= @pieces.size
  claim identical(@pieces, old @pieces)
  claim if succeeds { is_run(result, @pieces, from, to) }

  if from > @pivot or to < @end {
    @pivot = to
    @end = to
    @left = [Tally {}]
    @right = Tally {}
  }

  while @left.size <= @pivot - from {
    csv_file.stop_if_interrupted()
    var longer = copy @left[@left.size - 1]
    longer.merge(@pieces[@pivot - @left.size])
    @left.push(longer)
  }

  while @end < to {
    csv_file.stop_if_interrupted()
    @right.merge(@pieces[@end])
    @end += 1
  }

  var merged = copy @left[@pivot - from]
  merged.merge(@right)
  merged
}
