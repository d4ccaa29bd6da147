// Adds a clue or changes one, and shows beforehand what that would do to the dates.
import ./attention
import ./choice { Choice, choose }
import ./clue_actions
import ./clue_draft { Absence, ClueDraft, Event, Relation, Topic }
import ./clues { Clue }
import ./editing
import ./form_dialog { FormDialog, NumberField }
import ./impact
import ./notebook
import ./town { Town, is_lost }
import ./typing { Reading }
import ./wording { span }

fn read_draft(draft: ClueDraft, town: Town, existing: Clue?) -> Reading<Clue> {
  clue = draft.to_clue(town, existing) catch mistake { return :unfinished(mistake.message) }
  :finished(clue)
}

fn blank_draft() -> ClueDraft {
  ClueDraft {
    subject: choose(notebook.town, attention.selected.map(building => Int(building.id))),
    relation: if notebook.buildings.size > 1 { :after } else { :before_year },
  }
}

pub view ClueForm(existing: Clue? = none) {
  var draft = existing.map(clue => clue_draft.of_clue(notebook.town, clue)) else blank_draft()

  live reading = read_draft(@draft, notebook.town, existing)

  task forget_missing_buildings {
    restart on notebook.town

    @draft.forget_missing(notebook.town)
  }

  fn save() {
    :finished(clue) = copy @reading else return
    editing.close()
    clue_actions.save(clue)
  }

  fn delete() {
    editing.close()
    clue_actions.delete(existing?.id else return)
  }

  <FormDialog
    title={existing.map(clue => "Edit clue {clue.id}") else "Add a clue"}
    stored={existing.map(clue => (clue.subject, clue.fact, clue.source))}
    problem={@reading.problem()}
    can_delete={existing is not none}
    on.save={save()}
    on.delete={delete()}
  >
    <label>
      "Kind of clue"
      <select value={edit @draft.topic}>
        for topic in Topic.all { <option value={topic.name}>{topic.label}</option> }
      </select>
    </label>
    <div class="side-by-side">
      <BuildingField label="This building" chosen={edit @draft.subject}/>
      match @draft.topic {
        :built | :fall => <label>
          if @draft.topic == :fall { "came down" } else { "was built" }
          <select value={edit @draft.relation}>
            for relation in Relation.all { <option value={relation.name}>{relation.label}</option> }
          </select>
        </label>
        :standing => <NumberField label="was standing in" text={edit @draft.year} hint="A year"/>
        :not_standing => <NumberField
          label="was not standing in"
          text={edit @draft.year}
          hint="A year"
        />
        :site => <BuildingField label="was built on the site of" chosen={edit @draft.other}/>
      }
    </div>
    if @draft.topic is :built | :fall {
      <div class="side-by-side"><Particulars draft={edit @draft}/></div>
    }
    if @draft.topic == :not_standing { <WhyAbsent draft={edit @draft}/> }
    if @draft.topic == :fall and @draft.relation is :after | :before | :within {
      <p class="hint">"To say how long it stood, choose it as the other building too."</p>
    }
    <label>
      "How do you know?"
      <input value={edit @draft.source} placeholder="A map, a deed, a datestone… (optional)"/>
    </label>
    <div class="forecast" role="status">
      if @reading is :finished(clue) {
        <Forecast clue={clue}/>
      } else {
        <p class="hint">"Finish the clue, and you’ll see here what it does to the dates."</p>
      }
    </div>
  </FormDialog>
}

view Particulars(edit draft: ClueDraft) {
  match @draft.relation {
    :after | :before => {
      <OtherDate draft={edit @draft}/>
      <NumberField label="By at least (years)" text={edit @draft.least} hint="1"/>
      <NumberField label="By at most (years)" text={edit @draft.most} hint="No limit"/>
      <p class="hint same-year">"If it may have been in the same year, make “By at least” 0."</p>
    }
    :within => {
      <OtherDate draft={edit @draft}/>
      <NumberField label="Give or take (years)" text={edit @draft.most}/>
    }
    :after_year | :before_year | :in_year => <NumberField label="Year" text={edit @draft.year}/>
    :between => {
      <NumberField label="Earliest year" text={edit @draft.year}/>
      <NumberField label="Latest year" text={edit @draft.last_year}/>
    }
  }
}

// The choice of date stays on show while it's a fall, even if another tab leaves nothing lost.
view OtherDate(edit draft: ClueDraft) {
  <BuildingField label="The other building" chosen={edit @draft.other}/>
  if notebook.town.has_losses() or @draft.other_event == :fall {
    <label class="counting-from">
      "Counting from"
      <select value={edit @draft.other_event}>
        for it in Event.all { <option value={it.name}>{it.label}</option> }
      </select>
    </label>
  }
}

// "Already gone" stays on show even if the building isn't lost, so that it can be changed.
view WhyAbsent(edit draft: ClueDraft) {
  if @draft.absence == :gone
      or (@draft.subject is some(chosen) and is_lost(notebook.town.buildings, chosen.id)) {
    <label>
      "Not yet built, or already gone?"
      <select value={edit @draft.absence}>
        <option value="">"Choose…"</option>
        for it in Absence.all { <option value={it.name}>{it.label}</option> }
      </select>
    </label>
    <p class="hint">
      "A lost building could be either, and the dates need to know which. If you’re unsure, try each to see whether it fits."
    </p>
  }
}

view BuildingField(label: Str, edit chosen: Choice?) {
  <label>
    {label}
    <select
      value={@chosen.map(it => Int(it.id))}
      on.change={@chosen = choose(notebook.town, value)}
    >
      <option value="">"Choose…"</option>
      for building in notebook.buildings { <option value="{building.id}">{building.name}</option> }
    </select>
  </label>
}

view Forecast(clue: Clue) {
  live outcome = impact.forecast(notebook.town, notebook.buildings, clue)

  <p class="sentence">{wording.sentence(notebook.town, clue)}</p>
  if @outcome.is_disputed {
    <p class="clash">"That contradicts what’s known. Save it to see the chain."</p>
  } else if clue.is_set_aside {
    <p>"It’s set aside, so it has no say in the dates."</p>
  } else if @outcome.shifts.is_empty() {
    <p>"That fits, but changes no dates."</p>
  }
  for shift in @outcome.shifts {
    <p>"{shift.label()}: {span(shift.was)} → " <b>{span(shift.now)}</b></p>
  }
}
