// What can be done to the town as a whole: changing its name and period, swapping it for another,
// and moving it to and from a file.
import browser
import widgets/dialog
import widgets/toasts
import ./attention
import ./checks { Flaw }
import ./direction { isolated }
import ./editing
import ./notebook
import ./refusal { Refusal }
import ./sample
import ./town { Town }
import ./town_draft { Outline }
import ./town_file
import ./viewing

pub live is_example = notebook.town == sample.copperwick()

// Whether replacing the open town would lose something that the person has entered.
pub live has_own_work = not notebook.buildings.is_empty() and not @is_example

pub live replacement_warning =
  "This replaces {isolated(notebook.town.name)}. To keep it for good, download it first."

pub fn set_outline(outline: Outline) {
  notebook.change_and_report(town => {
    town.name = copy outline.name
    town.set_period(outline.period, outline.gone_by)
  })
}

pub fn switch_to(other: Town) {
  editing.close()
  attention.select(none)
  viewing.reset_year()
  _ = notebook.change(town => town = copy other)
}

pub action open_example() {
  skip if running

  if @has_own_work
      and not await dialog.confirm(
        "Open the example?",
        detail: @replacement_warning,
        accept: "Replace",
      ) {
    return
  }

  switch_to(sample.copperwick())
}

pub fn download() {
  text = town_file.write_town(notebook.town) catch flaw {
    why = "The file wouldn’t open again, since it {describe_flaw(flaw)}."
    return toasts.show("{why} Mend that, and then download it.", kind: :error)
  }

  Files.download(File([text], "{notebook.town.name}.json"))
}

pub action open_file(file: File) {
  queue if running

  text = await Files.read_text(file)
  town = town_file.read_town(text else "") catch reason {
    return toasts.show(
      "That file {describe_refusal(reason)}, so nothing has changed.",
      kind: :error,
    )
  }

  switch_to(town)
}

fn describe_refusal(reason: Refusal) -> Text {
  match reason {
    :not_a_town => "isn’t a town from this page"
    :unknown_field(name) => "has a field called “{isolated(name)}” that this page doesn’t know"
    :gone_too_soon => "has everything lost gone before the period’s last year"
    :not_lost(clue, name) => "has {isolated(name)} come down in clue {clue}, though it isn’t lost"
    :unsound(flaw) => describe_flaw(flaw)
  }
}

fn describe_flaw(flaw: Flaw) -> Text {
  match flaw {
    :nameless_town => "has a town with no name"
    :nameless_building => "has a building with no name"
    :repeated_name(name) => "has two buildings called {isolated(name)}"
    :self_comparison(clue) => "compares a building with itself in clue {clue}"
    :same_fall_twice(clue) => "compares a building’s coming down with itself in clue {clue}"
    :own_site(clue) => "puts a building on its own site in clue {clue}"
  }
}
