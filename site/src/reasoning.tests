import ./clues { Delay }
import ./findings { review }
import ./towns { bank, chapel, inn, town_with }

test "a circle of clues can lose years on its way round" {
  town = town_with([
    (bank, :within(chapel, 0)),
    (inn, :within(bank, 4)),
    (chapel, :after(inn, Delay { least: 5 })),
  ])
  steps = for_contradiction(town, review(town).disputes[0].chain.links)
  expect steps.map(step => step.conclusion) == [
    "So Bank came no earlier than Chapel.",
    "So Inn came at most 4 years before Chapel.",
    "But then Chapel came at least 1 year after itself.",
  ]
}
