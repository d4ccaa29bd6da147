// A clue as it stands in the form, where it may be half finished.
import unicode
import ./choice { Choice, choose }
import ./clues { Clue, Delay, Date, Fact, Id, Years, building_of, fall_of, is_fall }
import ./town { Town, has_all_of, is_lost }
import ./typing { Mistake, read_period, read_year, read_years }
import ./wording

pub table Topic | label: Str {
  built         | "When a building was built"
  fall          | "When a lost building came down"
  standing      | "A year when a building was standing"
  not_standing  | "A year when a building was not standing"
  site          | "Whose site a building was built on"
}

// One of a building's two dates. The labels are for choosing which of the other building's it is.
pub table Event | label: Str {
  built         | "when it was built"
  fall          | "when it came down"
}

// Why a building was not standing. Only a lost one can have been gone.
pub table Absence | label: Str {
  unbuilt         | "Not yet built"
  gone            | "Already gone"
}

pub table Relation | label: Str {
  after            | "after another building"
  before           | "before another building"
  within           | "around the same time as"
  after_year       | "after a year"
  before_year      | "before a year"
  in_year          | "in a known year"
  between          | "between two years"
}

// It has every field of the form. The topic and the relation say which of them count.
pub data ClueDraft {
  topic: Topic = :built,
  subject: Choice? = none,
  relation: Relation = :after,
  other: Choice? = none,
  other_event: Event = :built,
  absence: Absence? = none,
  least: Text = "",
  most: Text = "",
  year: Text = "",
  last_year: Text = "",
  source: Text = "",
}

// The clue that the form saves, which is a new one unless `existing` is being edited.
pub fn ClueDraft.to_clue(self, town: Town, existing: Clue?) -> Clue {
  claim if succeeds {
    has_all_of(town.buildings, result)
      and result.other() != result.subject
      and not result.is_on_own_site()
  }

  // Neither side ever turns from a fall into a building's going up, or the other way.
  claim if succeeds {
    is_fall(result.subject) == (@topic == :fall or (@topic == :not_standing and @absence == :gone))
      and (if result.other() is some(other) {
        is_fall(other) == (@topic == :site or @other_event == :fall)
      })
  }

  // "Was not standing in" is saved as that, and of a lost building only once the reason is given.
  claim if succeeds {
    (result.fact is :not_standing_in(_)) == (@topic == :not_standing)
      and if @topic == :not_standing and is_lost(town.buildings, result.subject.abs()) {
        @absence is not none
      }
  }

  // It's only ever about the buildings that were chosen for it.
  claim if succeeds {
    is_chosen(@subject, town, result.subject)
      and (if result.other() is some(other) { is_chosen(@other, town, other) })
  }

  claim if succeeds {
    match existing {
      some(edited) => result.id == edited.id and result.is_set_aside == edited.is_set_aside
      none => not result.is_set_aside and every other in town.clues { other.id != result.id }
    }
  }

  clue = @read(town, existing?.id else town.new_clue_id())
  Clue { ..clue, is_set_aside: existing?.is_set_aside else false }
}

spec fn is_chosen(field: Choice?, town: Town, date: Date) -> Bool {
  field is some(chosen) and chosen.id == date.abs() and chosen.is_in(town)
}

fn ClueDraft.read(self, town: Town, id: Id) -> Clue {
  building = known(town, @subject)
    else fail Mistake { message: "Choose the building that it’s about." }
  is_gone = @topic == :not_standing and @read_absence(town, building) == :gone
  subject = read_date(town, building, if @topic == :fall or is_gone { :fall } else { :built })
  fact: Fact = match @topic {
    :built | :fall => @read_relation(town)
    :standing => :standing_in(read_year(@year))
    :not_standing => :not_standing_in(read_year(@year))
    :site => :on_site_of(building_of(@read_other(town)))
  }

  Clue { id, subject, fact, source: unicode.trim(@source) }
}

fn ClueDraft.read_relation(self, town: Town) -> Fact {
  match @relation {
    :after => :after(@read_other(town), @read_delay())
    :before => :before(@read_other(town), @read_delay())
    :within => :within(@read_other(town), read_years(@most))
    :after_year => :after_year(read_year(@year))
    :before_year => :before_year(read_year(@year))
    :in_year => :during(read_period(@year, @year))
    :between => :during(read_period(@year, @last_year))
  }
}

fn ClueDraft.read_absence(self, town: Town, building: Id) -> Absence {
  if @absence is some(answer) { return answer }
  if not is_lost(town.buildings, building) { return :unbuilt }
  fail Mistake {
    message: "{wording.name(town, building)} is lost, so say whether it was not yet built or already gone.",
  }
}

fn known(town: Town, field: Choice?) -> Id? {
  if field is some(chosen) and chosen.is_in(town) { chosen.id } else { none }
}

fn read_date(town: Town, building: Id, event: Event) -> Date {
  if event == :built { return building }
  if is_lost(town.buildings, building) { return fall_of(building) }
  fail Mistake {
    message: "{wording.name(town, building)} isn’t lost. Tick “No longer standing” in its own form first.",
  }
}

// A clue about a site compares its subject with the other building's fall.
fn ClueDraft.read_other(self, town: Town) -> Date {
  building = known(town, @other) else fail Mistake { message: "Choose the other building." }
  is_site = @topic == :site
  event: Event = if is_site { :fall } else { @other_event }
  if building == @subject?.id and (is_site or (event == :fall) == (@topic == :fall)) {
    fail Mistake {
      message: if is_lost(town.buildings, building) and not is_site {
        "Choose two different buildings, or this one’s two different dates."
      } else {
        "Choose two different buildings."
      },
    }
  }

  read_date(town, building, event)
}

fn ClueDraft.read_delay(self) -> Delay {
  least: Years = if @least.is_blank() { 1 } else { read_years(@least) }
  if @most.is_blank() { return Delay { least } }
  most = read_years(@most)
  if most < least {
    fail Mistake { message: "“At most” can’t be less than {least}." }
  }

  Delay { least, most }
}

// Empties each field whose building is no longer in the town.
pub fn ClueDraft.forget_missing(edit self, town: Town) {
  if known(town, @subject) is none { @subject = none }
  if known(town, @other) is none { @other = none }
}

pub fn of_clue(town: Town, clue: Clue) -> ClueDraft {
  draft = ClueDraft {
    topic: if is_fall(clue.subject) { :fall } else { :built },
    subject: choose(town, building_of(clue.subject)),
    other: choose(town, clue.other().map(date => Int(building_of(date)))),
    other_event: if clue.other() is some(other) and is_fall(other) { :fall } else { :built },
    source: clue.source,
  }

  match clue.fact {
    :after(_, delay) => draft.with_delay(:after, delay)
    :before(_, delay) => draft.with_delay(:before, delay)
    :within(_, years) => ClueDraft { ..draft, relation: :within, most: "{years}" }
    :after_year(year) => ClueDraft { ..draft, relation: :after_year, year: "{year}" }
    :before_year(year) => ClueDraft { ..draft, relation: :before_year, year: "{year}" }
    :during(period) => ClueDraft {
      ..draft,
      relation: if period.first == period.last { :in_year } else { :between },
      year: "{period.first}",
      last_year: "{period.last}",
    }
    :standing_in(year) => ClueDraft { ..draft, topic: :standing, year: "{year}" }
    :not_standing_in(year) => ClueDraft {
      ..draft,
      topic: :not_standing,
      year: "{year}",
      absence: absence_of(town, clue.subject),
    }
    :on_site_of(_) => ClueDraft { ..draft, topic: :site }
  }
}

// It's left open for a building that isn't lost, so that the form asks if a lost one is chosen.
fn absence_of(town: Town, subject: Date) -> Absence? {
  if is_fall(subject) { return :gone }
  if is_lost(town.buildings, subject) { :unbuilt } else { none }
}

fn ClueDraft.with_delay(self, relation: Relation, delay: Delay) -> ClueDraft {
  ClueDraft {
    ..self,
    relation,
    least: "{delay.least}",
    most: delay.most.map(most => "{most}") else "",
  }
}
