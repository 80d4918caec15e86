// The form that adds a version, or changes or removes one.
import icons { Icon }
import widgets/dialog
import widgets/toasts
import ../rules/phones { PhoneAge }
import ../rules/version { Version, VersionNumber }
import ../state
import ../words
import ./pasting

type Subject = new | existing(Version)

var subject: Subject? = none

pub fn open_for(version: Version) { @subject = Subject.existing(version) }

pub view AddVersionButton() {
  <button class="small" on.click={@subject = Subject.new}>
    <Icon name={icons.plus}/>"Add version"
  </button>
}

pub view VersionDialog() {
  shown = @subject else return

  <dialog.Dialog aria-label="App version" on.close={@subject = none}>
    match shown {
      :existing(version) => <Form
        model={state.plan.version(version.number) else version}
        replaces={version.number}
      />

      // A new version starts as a copy of the newest. If it started with no features, it would be
      // counted as everyone's way out until someone remembered to tick them.
      :new => <Form model={state.plan.newest_first().first()} replaces={none}/>
    }
  </dialog.Dialog>
}

view Form(model: Version?, replaces: VersionNumber?) {
  var number = replaces?.label() else ""
  var problem: Text? = none

  // The form holds only what was changed in it, so that saving can't undo another tab's work.
  var chosen_phone: PhoneAge? = none
  var ticks = Map<Int, Bool>()

  live oldest_phone = @chosen_phone else model?.oldest_phone else PhoneAge.under_6
  live features = state.plan.features.sorted_by(it => it.id)
  live uses =
    @features.map(it => it.id).filter(id => @ticks.get(id) else model?.uses.has(id) else false)

  // After Undo or a blank board, the next new feature gets the id of one that has gone.
  task forget_removed_features {
    restart on @features

    @ticks.retain((id, _) => state.plan.feature(id) is not none)
  }

  fn check_paste(event: TextEvent) {
    if pasting.stops_several_cells(event) { @problem = pasting.one_at_a_time }
  }

  fn save() {
    parsed = VersionNumber.parse(@number) else {
      @problem = "Give the version a number, such as 5.2 or 5.2.1."
      return
    }

    {
      match replaces {
        some(current) => revise(current, parsed, @chosen_phone, @ticks)
        none => add(Version { number: parsed, oldest_phone: @oldest_phone, uses: @uses })
      }
    } catch refusal {
      @problem = words.refusal(refusal)
      return
    }

    @subject = none
  }

  <form on.submit={save()}>
    <h2>
      if replaces is some(current) { "Version {current.label()}" } else { "New version" }
    </h2>
    <label>
      "Version number"
      <input placeholder="5.2" autofocus value={edit @number} on.paste={check_paste(event)}/>
    </label>
    <label>
      "Runs on phones"
      <select value={@oldest_phone} on.change={@chosen_phone = value}>
        for age in PhoneAge.all { <option value={age.name}>{age.reach}</option> }
      </select>
      <small>"If it runs on only some phones of an age, leave that age out."</small>
    </label>
    if not @features.is_empty() {
      <fieldset>
        <legend>"Server features it uses"</legend>
        for feature in @features {
          <label>
            <input
              type="checkbox"
              checked={@uses.has(feature.id)}
              on.change={@ticks[feature.id] = checked}
            />
            {feature.name}
          </label>
        }
      </fieldset>
    }
    if @problem is some(message) { <p class="alert danger" role="alert">{message}</p> }
    <footer>
      if replaces is some(current) {
        <button type="button" class="ghost danger remove" on.click={remove(current)}>
          "Remove version"
        </button>
      }
      <button type="button" on.click={@subject = none}>"Cancel"</button>
      <button class="primary">"Save"</button>
    </footer>
  </form>
}

fn add(version: Version) { state.change(it => it.plan.add_version(version)) }

fn revise(
  number: VersionNumber,
  new_number: VersionNumber,
  oldest_phone: PhoneAge?,
  ticks: Map<Int, Bool>,
) {
  state.change(it => {
    it.plan.revise_version(number, new_number, oldest_phone)
    for id, is_used in ticks {
      if it.plan.feature(id) is not none { it.plan.set_use(new_number, id, is_used) }
    }
  })
}

fn remove(number: VersionNumber) {
  @subject = none
  state.change(it => it.plan.remove_version(number)) catch _ { return }
  toasts.show("Removed version {number.label()} and its customers. Undo brings them back.")
}
