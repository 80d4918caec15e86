// The board. While a card is held, the figures round it show what dropping it would do.
import extra/sortable
import ../rules/plan { Stage }
import ../state
import ./basis { Basis, ExposedNote }
import ./chart { Chart }
import ./cohorts { Cohorts }
import ./crowd { Crowd }
import ./lane { Lane }
import ./moving
import ./settings { LimitField, NoticeField }
import ./shown { Held, ShownBoard }
import ./timetable { Timetable }
import ./verdict { PinnedVerdict, Verdict }
import ./ways_out { WaysOut }
import ./welcome { Welcome }

pub view BoardScreen() {
  live lanes = Stage.all.map(stage => state.plan.features_at(stage))
  live board = sortable.board(
    @lanes,
    it => it.id,
    it => it.name,
    on.move: moving.move_card(value.id, Stage.all[value.to.list], value.before),
  )
  live held = @board.planned.map(move => Held {
    id: move.id,
    over: Stage.all[move.to.list],
    before: move.before,
  })

  // These follow the held card.
  live scenario = match @held {
    some(held) => state.scenario.with_move(held.id, held.over, state.today, before: held.before)
    none => state.scenario
  }

  live schedule = if @held is none { state.schedule } else { @scenario.schedule(state.today) }
  live forecast = @scenario.forecast(state.today)
  live shown = ShownBoard { scenario: @scenario, schedule: @schedule, held: @held }

  <Welcome/>
  <PinnedVerdict headline={@schedule.headline}/>
  <div class="screen">
    <Crowd split={@forecast.split}/>
    <div class="lanes">
      for stage in Stage.all { <Lane board={@board} stage={stage} shown={@shown}/> }
    </div>
    <section class="panel outlook" aria-label="Forecast">
      <Verdict assumptions={@scenario.assumptions} forecast={@forecast} schedule={@schedule}/>
      <Timetable plan={@scenario.plan} assumptions={@scenario.assumptions} schedule={@schedule}/>
      <Chart
        assumptions={@scenario.assumptions}
        forecast={@forecast}
        headline={@schedule.headline}
      />
      <ExposedNote count={@forecast.exposed}/>
      <LimitField/>
      <NoticeField/>
      <WaysOut scenario={@scenario} is_preview={@shown.is_preview()}/>
      <Basis scenario={@scenario}/>
    </section>
  </div>
  <Cohorts plan={@scenario.plan} schedule={@schedule}/>
}
