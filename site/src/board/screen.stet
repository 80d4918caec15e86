// The board. While a card is held, the figures round it show what dropping it would do.
import extra/sortable
import ../rules/plan { Stage }
import ../state
import ./basis { Basis }
import ./card
import ./chart { Chart }
import ./cohorts { Cohorts }
import ./crowd { Crowd }
import ./lane { Lane }
import ./verdict { ExposedNote, LimitField, PinnedVerdict, Verdict }
import ./ways_out { WaysOut }
import ./welcome { Welcome }

pub view BoardScreen() {
  live lanes = Stage.all.map(stage => state.plan.features_at(stage))
  live board = sortable.board(
    @lanes,
    it => it.id,
    it => it.name,
    on.move: card.move_feature(value.id, Stage.all[value.to.list], value.before),
  )
  live shown = match @board.planned {
    some(move) => state.scenario.with_move(move.id, Stage.all[move.to.list])
    none => state.scenario
  }

  live forecast = @shown.forecast(state.today)

  <Welcome/>
  <PinnedVerdict suggestion={@forecast.suggestion}/>
  <div class="screen">
    <Crowd split={@forecast.split}/>
    <div class="lanes">
      for stage in Stage.all { <Lane board={@board} stage={stage} scenario={@shown}/> }
    </div>
    <section class="panel outlook" aria-label="Forecast">
      <Verdict scenario={@shown} forecast={@forecast}/>
      <Chart assumptions={@shown.assumptions} forecast={@forecast}/>
      <ExposedNote count={@forecast.exposed}/>
      <LimitField/>
      <WaysOut scenario={@shown} is_preview={@board.planned is not none}/>
      <Basis scenario={@shown}/>
    </section>
  </div>
  <Cohorts plan={@shown.plan}/>
}
