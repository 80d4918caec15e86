// The board. While a card is held, the figures round it show what dropping it would do.
import extra/sortable
import ../rules/plan { Stage }
import ../state
import ./basis { Basis }
import ./card
import ./chart { Chart }
import ./cohorts { Cohorts }
import ./crowd { Crowd }
import ./lane { Lane }
import ./timetable { Timetable }
import ./verdict { ExposedNote, LimitField, NoticeField, PinnedVerdict, Verdict }
import ./ways_out { WaysOut }
import ./welcome { Welcome }

pub view BoardScreen() {
  live lanes = Stage.all.map(stage => state.plan.features_at(stage))
  live board = sortable.board(
    @lanes,
    it => it.id,
    it => it.name,
    on.move: card.move_feature(value.id, Stage.all[value.to.list], value.before),
  )
  live shown = match @board.planned {
    some(move) =>
      state.scenario.with_move(move.id, Stage.all[move.to.list], state.today, before: move.before)
    none => state.scenario
  }

  live forecast = @shown.forecast(state.today)
  live current = state.scenario.schedule(state.today)
  live schedule = if @board.planned is none { @current } else { @shown.schedule(state.today) }

  <Welcome/>
  <PinnedVerdict headline={@schedule.headline}/>
  <div class="screen">
    <Crowd split={@forecast.split}/>
    <div class="lanes">
      for stage in Stage.all {
        <Lane
          board={@board}
          stage={stage}
          scenario={@shown}
          schedule={@schedule}
          current={@current}
        />
      }
    </div>
    <section class="panel outlook" aria-label="Forecast">
      <Verdict assumptions={@shown.assumptions} forecast={@forecast} schedule={@schedule}/>
      <Timetable plan={@shown.plan} assumptions={@shown.assumptions} schedule={@schedule}/>
      <Chart assumptions={@shown.assumptions} forecast={@forecast} headline={@schedule.headline}/>
      <ExposedNote count={@forecast.exposed}/>
      <LimitField/>
      <NoticeField/>
      <WaysOut scenario={@shown} is_preview={@board.planned is not none}/>
      <Basis scenario={@shown}/>
    </section>
  </div>
  <Cohorts plan={@shown.plan} schedule={@schedule}/>
}
