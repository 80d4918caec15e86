// A feature's card, which says who relies on it and what its next move would do.
import icons { Icon }
import locale
import ../rules/impact
import ../rules/moves
import ../rules/plan { Feature, Stage }
import ../rules/schedule { Entry }
import ../state
import ../words
import ./card_month { CardMonth }
import ./moving
import ./shown { ShownBoard }

// A card's month follows a held card. Its stage, its users and what its next move would do are the
// saved board's.
pub view Card(feature: Feature, shown: ShownBoard) {
  live timing = shown.schedule.timing(feature.id)
  live users = impact.users_of(state.plan, feature.id)

  <article class="feature">
    <h3>{feature.name}</h3>
    <p class="users">
      "{words.versions_using(state.plan, feature.id)} · {words.customers(@users)}"
    </p>
    if feature.stage != :supported and @timing is some(timing) {
      <CardMonth feature={feature} timing={timing} shown={shown}/>
    }
    match feature.stage {
      :supported => <IfAnnounced feature={feature} shown={shown}/>
      :announced => <IfOff feature={feature}/>
      :off => <footer><Step feature={feature} to={:announced} label="Restore"/></footer>
    }
  </article>
}

// The card is judged at the foot of Announced, or in its place there while it's held.
view IfAnnounced(feature: Feature, shown: ShownBoard) {
  live at_foot = moves.schedule_if_announced(state.scenario, feature.id, state.today)
  live prospect = moves.prospect(
    state.schedule,
    if shown.is_held_over(feature.id, :announced) { shown.schedule } else { @at_foot },
    feature.id,
  )
  live effect = moves.of_announcing(state.scenario, feature.id, state.today)
  live updaters = impact.reached_by_update(state.plan, feature)

  <p class="effect">
    if @effect.affected == 0 and @effect.stuck == 0 {
      "Announcing it adds " <OnlyUpdaters count={@updaters} otherwise="nobody"/> "."
    } else if @effect.stuck == 0 {
      "Announcing it adds {locale.number(@effect.affected)} affected, who can all update."
      <AlsoUpdaters count={@updaters}/>
    } else {
      "Announcing it adds {locale.number(@effect.affected)} affected, and "
      <b class="stuck">"{locale.number(@effect.stuck)} who can't update"</b>
      "."
      <AlsoUpdaters count={@updaters}/>
    }
  </p>
  if @prospect is :endangers(others) { <p class="effect danger-to-others">{dangers(others)}</p> }
  <footer>
    match @prospect {
      :safe(month) => <span class="badge success">"Safe in {words.short_month(month)}"</span>
      :endangers(_) => <span class="badge warning">"Puts others at risk"</span>
      :needs_counts => <span class="badge">"Needs new counts"</span>
      :no_month => <span class="badge danger">"No safe month"</span>
    }

    // If "Safe in" goes during a press, as when that saves a new limit, the press is lost.
    <Step key={@prospect is :safe(_)} feature={feature} to={:announced} label="Announce"/>
  </footer>
}

fn dangers(others: [Entry]) -> Text {
  at_risk = others.filter(it => it.timing.is_at_risk()).map(it => it.feature.name)
  no_month = others.filter(it => it.timing is :no_month(_)).map(it => it.feature.name)
  var harms = List<Text>()
  if not at_risk.is_empty() {
    dates = if at_risk.size == 1 { "date" } else { "dates" }
    harms.push("put the {dates} for {locale.list(at_risk)} at risk")
  }

  if not no_month.is_empty() {
    harms.push("leave {locale.list(no_month)} with no safe month")
  }

  "It would {harms.join(", and ")}."
}

view IfOff(feature: Feature) {
  live added = moves.of_switching_off(state.scenario, feature.id, state.today)
  live updaters = impact.reached_by_update(state.plan, feature)

  <p class="effect">
    if @added.total() == 0 {
      "Switching it off cuts off " <OnlyUpdaters count={@updaters} otherwise="nobody new"/> "."
    } else {
      "Switching it off cuts off {locale.number(@added.total())} more, of whom "
      <b class.stuck={@added.stuck > 0}>"{locale.number(@added.stuck)} can't update"</b>
      "."
      <AlsoUpdaters count={@updaters}/>
    }
  </p>
  <footer>
    <Step feature={feature} to={:supported} label="Keep"/>
    <Step feature={feature} to={:off} label="Switch off"/>
  </footer>
}

view OnlyUpdaters(count: Int, otherwise: Str) {
  if count == 0 {
    {otherwise}
  } else {
    <b class="stuck">"{locale.number(count)} who would update into it"</b>
  }
}

view AlsoUpdaters(count: Int) {
  if count == 0 { return }
  " Another " <b class="stuck">"{locale.number(count)} would update into it"</b> "."
}

// Moves the card without a drag. The card is drawn anew, so the focus has to be sent after it.
view Step(feature: Feature, to: Stage, label: Str) {
  is_forward = Int(to) > Int(feature.stage)

  <button
    class="small ghost"
    class.forward={is_forward}
    id="step-{feature.id}-{to.name}"
    aria-label="{label} {feature.name}"
    on.click={
      moving.move_card(feature.id, to)
      Window.focus("step-{feature.id}-{feature.stage.name}")
    }
  >
    if not is_forward { <Icon name={icons.arrow_left}/> }
    {label}
    if is_forward { <Icon name={icons.arrow_right}/> }
  </button>
}
