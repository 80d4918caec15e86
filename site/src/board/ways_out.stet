// Changes that would help when there's no safe month.
import locale
import ../rules/remedies { Remedy }
import ../rules/scenario { Scenario }
import ../state
import ../words
import ./moving

// A held card's drop may never happen, so nothing can be applied while `is_preview` is true.
pub view WaysOut(scenario: Scenario, is_preview: Bool) {
  live found = remedies.find(scenario, state.today)

  if @found.is_empty() { return }
  <section class="ways-out">
    <h3>"Ways out"</h3>
    <ul>
      // A press saves any field that's half entered, which can change what's offered. The key then
      // takes the pressed button away, so that it can't be let go as another.
      for remedy in @found key remedy { <Way remedy={remedy} is_preview={is_preview}/> }
    </ul>
  </section>
}

view Way(remedy: Remedy, is_preview: Bool) {
  <li>
    match remedy {
      :keep(feature, month) => {
        <p>"Keep " <b>{feature.name}</b> ", and switch off the rest by {words.month(month)}."</p>
        <button
          class="small"
          disabled={is_preview}
          aria-label="Keep it: {feature.name}"
          on.click={moving.move_card(feature.id, :supported)}
        >
          "Keep it"
        </button>
      }
      :release(oldest_phone, freed, month) => {
        <p>
          "Release a version for " <b>"phones {oldest_phone.reach}"</b>
          " that avoids the retired features, and switch off by {words.month(month)}."
          if freed > 0 { " {locale.number(freed)} more could then update." }
        </p>
      }
      :raise_limit(limit, month) => {
        <p>
          "Accept "
          <b>"{locale.number(limit)} stranded"</b>
          ", and switch off by {words.month(month)}."
        </p>
        <button
          class="small"
          disabled={is_preview}
          on.click={state.change(it => it.assumptions.limit = limit)}
        >
          "Raise limit"
        </button>
      }
    }
  </li>
}
