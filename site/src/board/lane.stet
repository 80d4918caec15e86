// One column of the board. Each customer is in the total of just one column.
import locale
import extra/sortable
import ../rules/impact
import ../rules/plan { Feature, Stage }
import ./card { Card }
import ./shown { ShownBoard }

table standing(stage: Stage) -> Str {
  :supported => "unaffected"
  :announced => "on notice"
  :off       => "cut off"
}

pub view Lane(board: sortable.board<Feature, Int>, stage: Stage, shown: ShownBoard) {
  live split = impact.split_at(shown.scenario.plan, stage)
  live is_over_limit = stage == :off and @split.total() > shown.scenario.assumptions.limit

  <section class="lane lane-{stage.name}" class.over-limit={@is_over_limit}>
    <header>
      <h2>{stage.label}</h2>
      <p class="lane-total">
        <strong>{locale.number(@split.total())}</strong>
        " {standing(stage)}"
        if @is_over_limit { ", over the limit" }
      </p>
      <p class="lane-split">
        if stage == :supported {
          "Their version uses nothing that's retired"
        } else {
          <span class="can-update">"{locale.number(@split.can_update)} can update"</span>
          " · "
          <span class="stuck">"{locale.number(@split.stuck)} can't"</span>
        }
      </p>
    </header>
    <sortable.Column board={board} index={Int(stage)} label={stage.label} class="cards">
      view row(feature) { <Card feature={feature} shown={shown}/> }
    </sortable.Column>
  </section>
}
