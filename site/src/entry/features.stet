// The server's features, and a tick for each version that uses one.
import fields
import icons { Icon }
import extra/data_table
import widgets/toasts
import ../columns
import ../refusals
import ../rules/plan { Feature }
import ../rules/version { Version, VersionNumber }
import ../state
import ../words
import ./version_dialog { AddVersionButton }

data Row { feature: Feature }
Row is fields.Fields

// A version's column has its number as its field.
fn table_columns(versions: [Version]) -> List<data_table.Column> {
  var all: List<data_table.Column> = [columns.drawn("name", "Feature", 200)]
  for version in reverse versions {
    label = version.number.label()
    all.push(columns.drawn(label, label, 76))
  }

  all.push(columns.drawn("stage", "Stage", 120))
  all.push(data_table.actions_column("Remove"))
  all
}

pub view FeaturesScreen() {
  var query = data_table.Query { page_size: 100 }

  // The rows keep the order in which they were added, wherever their cards are moved.
  live rows = state.plan.features.sorted_by(it => it.id).map(feature => Row { feature })
  live table = data_table.table(
    @rows,
    row => "{row.feature.id}",
    table_columns(state.plan.newest_first()),
    @query,
    on.query: @query = value,
  )

  <section class="panel">
    <header>
      <hgroup>
        <h2>"Features that each version uses"</h2>
        <p>"Tick a version if it would break when the feature is switched off."</p>
      </hgroup>
      <AddVersionButton/>
    </header>
    <data_table.Table
      table={@table}
      label="Features"
      empty="No features yet. Add the first one below."
      cards={false}
      class="pin-first"
    >
      view cell(row, field) { <Cell feature={row.feature} field={field}/> }
    </data_table.Table>
    if @table.page_count > 1 { <data_table.Footer table={@table}/> }
    <NewFeatureForm/>
  </section>
}

view Cell(feature: Feature, field: Str) {
  match field {
    "name" => <input
      class="name"
      aria-label="Name of {feature.name}"
      value={feature.name}
      on.change={rename(feature.id, value)}
    />
    "stage" => <span
      class="badge"
      class.warning={feature.stage == :announced}
      class.danger={feature.stage == :off}
    >
      {feature.stage.label}
    </span>
    "actions" => {
      <button
        class="ghost icon small"
        aria-label="Remove {feature.name}"
        on.click={remove(feature)}
      >
        <Icon name={icons.trash_2}/>
      </button>
    }
    else => if VersionNumber.parse(field) is some(number) {
      <UseBox feature={feature} number={number}/>
    }
  }
}

view UseBox(feature: Feature, number: VersionNumber) {
  version = state.plan.version(number) else return

  <input
    type="checkbox"
    aria-label="{number.label()} uses {feature.name}"
    checked={version.uses.has(feature.id)}
    on.change={state.change(it => it.plan.set_use(number, feature.id, checked))}
  />
}

view NewFeatureForm() {
  var name = ""
  var problem: Text? = none

  fn add() {
    typed = copy @name
    state.change(it => _ = it.plan.add_feature(typed)) catch refusal {
      @problem = words.refusal(refusal)
      return
    }

    (@name, @problem) = ("", none)
  }

  <form on.submit={add()}>
    <input
      aria-label="New feature"
      placeholder="Name of a server feature"
      value={edit @name}
      on.input={@problem = none}
    />
    <button class="primary">"Add feature"</button>
    if @problem is some(message) { <p class="danger" role="alert">{message}</p> }
  </form>
}

fn rename(id: Int, name: Str) {
  state.change(it => it.plan.rename_feature(id, name)) catch refusal {
    refusals.show(words.refusal(refusal))
  }
}

fn remove(feature: Feature) {
  state.change(it => it.plan.remove_feature(feature.id)) catch _ { return }
  toasts.show("Removed “{feature.name}”. Undo brings it back.")
}
