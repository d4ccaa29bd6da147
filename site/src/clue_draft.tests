import ./clues { Period, Year }
import ./towns { bank, chapel, inn, town_with, town_with_largest_ids }
import ./wording

// The form's answer, which is the clue as a sentence or else what's wrong with it.
fn answer(draft: ClueDraft) -> Text {
  town = town_with([], lost: [inn])
  clue = draft.read(town, 1) catch mistake { return mistake.message }
  wording.sentence(town, clue)
}

const pair = ClueDraft {
  subject: choose(town_with([]), bank),
  other: choose(town_with([]), chapel),
}

test "each relation makes the clue that its words say" {
  filled = ClueDraft { ..pair, least: "2", most: " 9 ", year: "1820", last_year: "1830" }
  expect Relation.all.map(relation => answer(ClueDraft { ..filled, relation })) == [
    "Bank was built 2 to 9 years after Chapel.",
    "Bank was built 2 to 9 years before Chapel.",
    "Bank was built within 9 years of Chapel.",
    "Bank was built after 1820.",
    "Bank was built before 1820.",
    "Bank was built in 1820.",
    "Bank was built between 1820 and 1830.",
  ]
  expect answer(pair) == "Bank was built after Chapel."
  expect answer(ClueDraft { ..pair, most: "1" }) == "Bank was built exactly 1 year after Chapel."
  expect answer(ClueDraft { ..pair, relation: :within, most: "0" })
    == "Bank was built in the same year as Chapel."
}

test "by at least 0 allows the same year" {
  (relation, most, when) = each(
    (Relation.after, "", "in the same year as Chapel, or later"),
    (Relation.before, "", "in the same year as Chapel, or earlier"),
    (Relation.after, "5", "0 to 5 years after Chapel"),
    (Relation.before, "5", "0 to 5 years before Chapel"),
    (Relation.after, "0", "in the same year as Chapel"),
    (Relation.before, "0", "in the same year as Chapel"),
  )
  expect answer(ClueDraft { ..pair, relation, least: "0", most }) == "Bank was built {when}."
}

test "a mistake is explained" {
  expect answer(ClueDraft {}) == "Choose the building that it’s about."
  expect answer(ClueDraft { ..pair, other: choose(town_with_largest_ids(), Int.max_value()) })
    == "Choose the other building."
  expect answer(ClueDraft { ..pair, other: pair.subject }) == "Choose two different buildings."
  expect answer(ClueDraft { ..pair, most: "0" }) == "“At most” can’t be less than 1."
  expect answer(ClueDraft { ..pair, least: each("-3", "-1") }).starts_with("Enter a whole number")
  expect answer(ClueDraft { ..pair, least: "5", most: "4" }) == "“At most” can’t be less than 5."
  expect answer(ClueDraft { ..pair, relation: :in_year, year: each("", "0", "1850s", "10000") })
    .starts_with("Enter a year")
  expect answer(ClueDraft { ..pair, relation: :between, year: "1850", last_year: "1849" })
    == "Put the earlier year first."
}

test "a clue that's opened and saved again is unchanged" (delay: Delay, period: Period) {
  facts: List<Fact> = [
    :after(chapel, delay),
    :before(chapel, delay),
    :within(chapel, delay.least),
    :after_year(period.first),
    :before_year(period.last),
    :during(period),
  ]
  for fact in facts {
    clue = Clue { id: 4, subject: bank, fact, source: "A map" }
    expect of_clue(town_with([]), clue).read(town_with([]), 4) == clue
  }
}

const lost_inn = choose(town_with([], lost: [inn]), inn)

test "each topic makes the clue that its words say" {
  filled = ClueDraft { ..pair, subject: lost_inn, year: "1850" }
  expect answer(ClueDraft { ..filled, topic: :fall }) == "Inn came down after Chapel was built."
  expect answer(ClueDraft { ..filled, topic: :fall, other: lost_inn })
    == "Inn came down after it was built."
  expect answer(ClueDraft { ..pair, other: lost_inn, other_event: :fall })
    == "Bank was built after Inn came down."
  expect answer(ClueDraft { ..filled, topic: :standing }) == "Inn was standing in 1850."
  expect answer(ClueDraft { ..pair, topic: :standing, year: "1850" })
    == "Bank was standing in 1850."
  expect answer(ClueDraft { ..pair, topic: :site, other: lost_inn })
    == "Bank was built on the site of Inn."
}

test "only a lost building has a fall or a site, and no date is compared with itself" {
  expect answer(ClueDraft { ..pair, topic: :fall }).starts_with("Bank isn’t lost.")
  expect answer(ClueDraft { ..pair, other_event: :fall }).starts_with("Chapel isn’t lost.")
  expect answer(ClueDraft { ..pair, topic: :site }).starts_with("Chapel isn’t lost.")
  own = ClueDraft { subject: lost_inn, other: lost_inn }
  expect answer(ClueDraft { ..own, topic: :site }) == "Choose two different buildings."
  expect answer(each(own, ClueDraft { ..own, topic: :fall, other_event: :fall }))
    == "Choose two different buildings, or this one’s two different dates."
}

test "a clue about a lost building that's opened and saved again is unchanged" (
  delay: Delay,
  year: Year,
) {
  town = town_with(
    [
      (fall_of(inn), :after(inn, delay)),
      (inn, :before(fall_of(inn), delay)),
      (fall_of(inn), :within(fall_of(bank), delay.least)),
      (fall_of(inn), :before_year(year)),
      (inn, :standing_in(year)),
      (inn, :not_standing_in(year)),
      (fall_of(inn), :not_standing_in(year)),
      (chapel, :not_standing_in(year)),
      (bank, :on_site_of(inn)),
    ],
    lost: [bank, inn],
  )
  for clue in town.clues { expect of_clue(town, clue).read(town, clue.id) == clue }
}

test "only of a lost building does “was not standing” need a reason" {
  of_bank = ClueDraft { ..pair, topic: :not_standing, year: "1850" }
  expect answer(ClueDraft { ..of_bank, absence: each(none, some(Absence.unbuilt)) })
    == "Bank was not standing in 1850."
  expect answer(ClueDraft { ..of_bank, absence: :gone }).starts_with("Bank isn’t lost.")
  of_inn = ClueDraft { ..of_bank, subject: lost_inn }
  expect answer(of_inn) == "Inn is lost, so say whether it was not yet built or already gone."
  expect answer(ClueDraft { ..of_inn, absence: :unbuilt })
    == "Inn was not standing in 1850. It had not yet been built."
  expect answer(ClueDraft { ..of_inn, absence: :gone })
    == "Inn was not standing in 1850. It had already come down."
  expect answer(ClueDraft { ..of_inn, absence: :gone, topic: :standing })
    == "Inn was standing in 1850."
}
