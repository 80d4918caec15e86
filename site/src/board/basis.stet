// What the forecast rests on. Each figure leads to the place where it's entered.
import ../rules/impact
import ../rules/scenario { Scenario }
import ../rules/timeline
import ../sections { Section }
import ../words

pub view Basis(scenario: Scenario) {
  assumptions = scenario.assumptions
  replacement = timeline.useful_replacement(scenario.plan, assumptions)
  needing_release = impact.needing_release(scenario.plan)
  once_exposed = impact.once_exposed(scenario.plan)

  <dl class="basis">
    <Fact label="Recent pace of updating" section={:pace}>
      if assumptions.pace() == 0 {
        "None yet"
      } else {
        "{words.percent(assumptions.pace())} a month"
      }
    </Fact>
    <Fact label="Old phones replaced" section={:pace}>
      if replacement == 0 { "Not counted on" } else { "{words.percent(replacement)} a month" }
    </Fact>
    <Fact label="Customers counted in" section={:customers}>
      {words.month(assumptions.counted_in)}
    </Fact>
  </dl>
  if needing_release > 0 {
    <p class="caveat">
      "{words.customers(needing_release)} can only update to a version that nobody was on at the count. The forecast supposes that it comes out this month."
    </p>
  }
  if once_exposed > 0 {
    <p class="caveat">
      "{words.customers(once_exposed)} on safe versions may have taken an unsafe update since the count. The forecast has them as yet to update, from this month."
    </p>
  }
}

view Fact(label: Str, section: Section, children: view()) {
  <div>
    <dt>{label}</dt>
    <dd><button class="link" on.click={sections.show(section)}>children()</button></dd>
  </div>
}

// Explains why the forecast has more customers than the totals do.
pub view ExposedNote(count: Int) {
  if count == 0 { return }
  <p class="exposed-note">
    <b class="stuck">"{words.customers(count)} would update into a retired feature."</b>
    " They aren't affected today, but are stranded as soon as they take their update, so the forecast counts them with those who can't update."
  </p>
}
