import ./clues { Delay, fall_of }
import ./findings { review }
import ./towns { bank, chapel, inn, town_with }

test "a circle of clues can lose years on its way round" {
  town = town_with([
    (bank, :within(chapel, 0)),
    (inn, :within(bank, 4)),
    (chapel, :after(inn, Delay { least: 5 })),
  ])
  steps = for_contradiction(town, review(town).disputes[0].chain.links)
  expect steps.map(step => step.conclusion) == [
    "So Bank came no earlier than Chapel.",
    "So Inn came at most 4 years before Chapel.",
    "But then Chapel came at least 1 year after itself.",
  ]
}

test "a circle that passes through a fall says which date each step reaches" {
  town = town_with(
    [(bank, :after(fall_of(inn), Delay { least: 2 })), (inn, :after(bank, Delay {}))],
    lost: [inn],
  )
  steps = for_contradiction(town, review(town).disputes[0].chain.links)
  expect steps.map(step => (statement(town, step.link.reason), copy step.conclusion)) == [
    ("Inn can’t come down before it’s built.", "So Inn came down no earlier than it was built."),
    (
      "Bank was built at least 2 years after Inn came down.",
      "So Bank came at least 2 years after Inn.",
    ),
    ("Inn was built after Bank.", "But then Inn came at least 3 years after itself."),
  ]
}

test "only a building that isn't lost is said to be standing by its latest year" {
  town = town_with(
    [(inn, :before(chapel, Delay {})), (inn, :after_year(1899))],
    lost: [inn],
    gone_by: 1950,
  )
  found = review(town)
  expect statement(town, :survey) == "Everything here was built by 1900."
  expect for_latest(town, found.ranges.why_latest(inn).links).map(it => it.conclusion)
    == ["So Chapel was standing by 1900.", "So Inn was built by 1899."]
  expect for_latest(town, found.ranges.why_latest(fall_of(inn)).links).map(it => it.conclusion)
    == ["So Inn was down by 1950."]

  late = town_with([(inn, :after_year(1900))], lost: [inn], gone_by: 1950)
  expect for_contradiction(late, review(late).disputes[0].chain.links).last()?.conclusion
    == "But that has it built by 1900, which is 1 year too soon."
}
