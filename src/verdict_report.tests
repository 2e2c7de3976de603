test "the last line has each verdict's own count, in plain digits" {
  counts: List<(Verdict, Size)> = [(:incomplete, 3), (:pass, 1000), (:reject, 2), (:usable, 1)]
  judgements = counts.flat_map(((verdict, count)) => {
    List.filled(count, Judgement { name: "p", verdict, broken: [], flagged: [] })
  })

  expect totals(judgements) == "1006 parts: 1000 pass, 1 usable, 2 reject, 3 incomplete"
}
