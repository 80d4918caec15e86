// An announced card's month.
import ../rules/schedule { Timing }
import ../words

pub view CardMonth(timing: Timing) {
  <p class="timing">
    match timing {
      :suggested(month) | :dated(month, _) => <strong>{words.month(month)}</strong>
      :no_month(:counts_too_old) => <strong class="stuck">"Needs new counts"</strong>
      :no_month(_) => <strong class="stuck">"No safe month"</strong>
    }
  </p>
}
