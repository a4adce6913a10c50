// Returns fields in which "a" has this number. 0 leaves it out.
fn with_a(number: Int) -> Fields<LiveId> {
  var fields: Fields<LiveId> = Map()
  if number != 0 { fields["a"] = :number(number) }
  fields
}

const examples: List<(Int, Int, Int, Change, Int, Int)> = [
  // baseline, staging, production, the change, and the result if production or staging is chosen
  (1, 1, 1, :unchanged, 1, 1),
  (1, 2, 1, :staging_only, 2, 2),
  (0, 2, 0, :staging_only, 2, 2),
  (1, 0, 1, :staging_only, 0, 0),
  (1, 1, 3, :production_only, 3, 3),
  (0, 0, 3, :production_only, 3, 3),
  (1, 1, 0, :production_only, 0, 0),
  (1, 2, 2, :same_in_both, 2, 2),
  (1, 0, 0, :same_in_both, 0, 0),
  (1, 2, 3, :conflict, 3, 2),
  (0, 2, 3, :conflict, 3, 2),
  (1, 0, 3, :conflict, 3, 0),
  (1, 2, 0, :conflict, 0, 2),
]

test "each way of changing, adding and removing a field" {
  for (a, b, c, change, for_production, for_staging) in examples {
    (baseline, staged, live) = (with_a(a), with_a(b), with_a(c))
    comparison = Comparison { baseline, staged, live }
    expect comparison.change("a") == change
    expect comparison.conflicts().size == if change is :conflict { 1 } else { 0 }

    var choices: Choices = Map()
    expect comparison.merged(choices) == with_a(for_production)
    choices["a"] = :production
    expect comparison.merged(choices) == with_a(for_production)
    choices["a"] = :staging
    expect comparison.merged(choices) == with_a(for_staging)
  }
}
