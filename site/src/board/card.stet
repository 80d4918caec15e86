// A feature's card, which says who relies on it and what its next move would do.
import icons { Icon }
import locale
import widgets/toasts
import ../rules/assumptions { CountMonth }
import ../rules/impact
import ../rules/moves
import ../rules/plan { Feature, Stage }
import ../rules/scenario { Scenario }
import ../rules/schedule { Entry, Schedule }
import ../state
import ../words
import ./card_month { CardMonth }

pub fn move_feature(id: Int, stage: Stage, before: Int? = none) {
  state.catch_up()
  feature = copy (state.plan.feature(id) else return)
  today = state.today
  state.change(it => it.plan.move_feature(id, stage, today, before: before)) catch _ { return }
  if feature.stage == :supported and stage == :off {
    toasts.show("“{feature.name}” went off without being announced.", kind: :warning)
  } else if feature.stage == :announced and stage == :off {
    warn_if_early(feature, today)
  }
}

fn warn_if_early(feature: Feature, today: CountMonth) {
  var ahead_of = List<Text>()
  if feature.date is some(date) and today < date {
    ahead_of.push("before its date of {words.month(date)}")
  }

  if schedule.notice_end(state.assumptions, today, feature) is some(end) and today < end {
    ahead_of.push("before its notice ends in {words.month(end)}")
  }

  if ahead_of.is_empty() { return }
  toasts.show("“{feature.name}” went off early, {ahead_of.join(" and ")}.", kind: :warning)
}

// The scenario and its schedule are the ones that are shown, so they follow a held card. `current`
// is the saved board's schedule.
pub view Card(
  feature: Feature,
  scenario: Scenario,
  schedule: Schedule,
  current: Schedule,
  is_preview: Bool,
) {
  live timing = schedule.timing(feature.id)
  live users = impact.users_of(state.plan, feature.id)

  <article class="feature">
    <h3>{feature.name}</h3>
    <p class="users">
      "{words.versions_using(state.plan, feature.id)} · {words.customers(@users)}"
    </p>
    if feature.stage != :supported and @timing is some(timing) {
      <CardMonth feature={feature} timing={timing} scenario={scenario} is_preview={is_preview}/>
    }
    match feature.stage {
      :supported => <IfAnnounced feature={feature} shown={schedule} current={current}/>
      :announced => <IfOff feature={feature}/>
      :off => <footer><Step feature={feature} to={:announced} label="Restore"/></footer>
    }
  </article>
}

// The card is in the schedule that's shown only while it's held over Announced.
view IfAnnounced(feature: Feature, shown: Schedule, current: Schedule) {
  live at_foot = moves.schedule_if_announced(state.scenario, feature.id, state.today)
  live prospect = moves.prospect(
    current,
    if shown.timing(feature.id) is none { @at_foot } else { shown },
    feature.id,
  )
  live effect = moves.of_announcing(state.scenario, feature.id, state.today)
  live updaters = impact.reached_by_update(state.plan, feature)

  <p class="effect">
    if @effect.affected == 0 and @effect.stuck == 0 {
      "Announcing it adds " <OnlyUpdaters count={@updaters} otherwise="nobody"/> "."
    } else if @effect.stuck == 0 {
      "Announcing it adds {locale.number(@effect.affected)} affected, who can all update."
      <AlsoUpdaters count={@updaters}/>
    } else {
      "Announcing it adds {locale.number(@effect.affected)} affected, and "
      <b class="stuck">"{locale.number(@effect.stuck)} who can't update"</b>
      "."
      <AlsoUpdaters count={@updaters}/>
    }
  </p>
  if @prospect is :endangers(others) { <p class="effect danger-to-others">{dangers(others)}</p> }
  <footer>
    match @prospect {
      :safe(month) => <span class="badge success">"Safe in {words.short_month(month)}"</span>
      :endangers(_) => <span class="badge warning">"Puts others at risk"</span>
      :needs_counts => <span class="badge">"Needs new counts"</span>
      :no_month => <span class="badge danger">"No safe month"</span>
    }

    // If "Safe in" goes during a press, as when that saves a new limit, the press is lost.
    <Step key={@prospect is :safe(_)} feature={feature} to={:announced} label="Announce"/>
  </footer>
}

fn dangers(others: [Entry]) -> Text {
  at_risk = others.filter(it => it.timing.is_at_risk()).map(it => it.feature.name)
  no_month = others.filter(it => it.timing is :no_month(_)).map(it => it.feature.name)
  var harms = List<Text>()
  if not at_risk.is_empty() {
    dates = if at_risk.size == 1 { "date" } else { "dates" }
    harms.push("put the {dates} for {locale.list(at_risk)} at risk")
  }

  if not no_month.is_empty() {
    harms.push("leave {locale.list(no_month)} with no safe month")
  }

  "It would {harms.join(", and ")}."
}

view IfOff(feature: Feature) {
  live added = moves.of_switching_off(state.scenario, feature.id, state.today)
  live updaters = impact.reached_by_update(state.plan, feature)

  <p class="effect">
    if @added.total() == 0 {
      "Switching it off cuts off " <OnlyUpdaters count={@updaters} otherwise="nobody new"/> "."
    } else {
      "Switching it off cuts off {locale.number(@added.total())} more, of whom "
      <b class.stuck={@added.stuck > 0}>"{locale.number(@added.stuck)} can't update"</b>
      "."
      <AlsoUpdaters count={@updaters}/>
    }
  </p>
  <footer>
    <Step feature={feature} to={:supported} label="Keep"/>
    <Step feature={feature} to={:off} label="Switch off"/>
  </footer>
}

view OnlyUpdaters(count: Int, otherwise: Str) {
  if count == 0 {
    {otherwise}
  } else {
    <b class="stuck">"{locale.number(count)} who would update into it"</b>
  }
}

view AlsoUpdaters(count: Int) {
  if count == 0 { return }
  " Another " <b class="stuck">"{locale.number(count)} would update into it"</b> "."
}

// Moves the card without a drag. The card is drawn anew, so the focus has to be sent after it.
view Step(feature: Feature, to: Stage, label: Str) {
  is_forward = Int(to) > Int(feature.stage)

  <button
    class="small ghost"
    class.forward={is_forward}
    id="step-{feature.id}-{to.name}"
    aria-label="{label} {feature.name}"
    on.click={
      move_feature(feature.id, to)
      Window.focus("step-{feature.id}-{feature.stage.name}")
    }
  >
    if not is_forward { <Icon name={icons.arrow_left}/> }
    {label}
    if is_forward { <Icon name={icons.arrow_right}/> }
  </button>
}
