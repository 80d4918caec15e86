// What a newcomer sees above the board: a word about the example, or the steps that are left.
import icons { Icon }
import ../file_menu
import ../rules/scenario { Scenario }
import ../sections { Section }
import ../state

table Step  | label: Str                             | section: Section {
  features  | "List your server features"            | :features
  versions  | "Add the versions that use them"       | :features
  customers | "Count their customers"                | :customers
  pace      | "Enter the recent pace"                | :pace
  limit     | "Set your limit on stranded customers" | :board
  notice    | "Set your period of notice"            | :board
}

// The list doesn't wait for these, since either may be meant to stay at 0.
fn Step.is_optional(self) -> Bool { self is :limit | :notice }

fn Step.is_done(self, scenario: Scenario) -> Bool {
  assumptions = scenario.assumptions
  match self {
    :features => not scenario.plan.features.is_empty()
    :versions => scenario.plan.versions.any(it => not it.uses.is_empty())
    :customers => scenario.plan.versions.any(it => it.total() > 0)
    :pace => assumptions.recent_months().any(month => assumptions.updates_in(month).behind > 0)
    :limit => assumptions.limit > 0
    :notice => assumptions.notice > 0
  }
}

fn begin(step: Step) {
  sections.show(step.section)
  if step is :limit | :notice { Window.focus("field-{step.name}") }
}

pub view Welcome() {
  if not Step.all.all(step => step.is_optional() or step.is_done(state.scenario)) {
    <Checklist/>
  } else if state.scenario.is_example {
    <aside class="welcome">
      <p>
        "This is a made-up bank. " <b>"Drag a feature toward Off"</b>
        " to see who it would strand, or "
        <button class="link" on.click={file_menu.start_blank()}>"start your own board"</button>
        "."
      </p>
      <button
        class="ghost icon small"
        aria-label="Hide this note"
        on.click={state.change(it => it.is_example = false)}
      >
        <Icon name={icons.x}/>
      </button>
    </aside>
  }
}

view Checklist() {
  <section class="panel checklist">
    <h2>"Set up your board"</h2>
    <ol>
      for step in Step.all {
        is_done = step.is_done(state.scenario)
        <li class.done={is_done}>
          <button on.click={begin(step)}>
            if is_done {
              <Icon name={icons.circle_check}/>
            } else {
              <Icon name={icons.circle_dashed}/>
            }
            {step.label}
            if is_done { <span class="sr-only">" (done)"</span> }
          </button>
        </li>
      }
    </ol>
  </section>
}
