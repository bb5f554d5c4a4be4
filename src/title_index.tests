test "the nearest of very many that share a title are each suggested once" {
  key_of_number = List.filled_by(1000, number => concat(["/{number + 1000}/plan.pdf"]))
  index = Index(
    List.filled_by(1000, number => u32(number)),
    (_, edit titles) => titles.push("plan"),
    number => key_of_number[number],
  )

  (wanted, nearest) = each(
    ("/1000/plan.pdf?", 0),
    ("/1999/plan.doc", 999),
    ("/old/1500/plan.pdf", 500),
    ("/1500x/plan.pdf", 500),
  )
  best = index.best([0], wanted, number => difference(key_of_number[number], wanted))
  expect best[0] == nearest and Set.of(best).size == 3
}
