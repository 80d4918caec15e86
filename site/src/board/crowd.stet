// The headline figures, and all the customers drawn as a crowd of phones.
import locale
import ../rules/impact { Split }
import ../words

const crowd_size = 240
const rows = 4

pub view Crowd(split: Split) {
  live phones = in_phones(split)

  <section class="panel crowd" aria-label="Customers affected">
    <dl>
      <Figure label="Affected" count={split.affected()}>
        "of {locale.number(split.total())}, each counted once"
      </Figure>
      <Figure label="Can update" count={split.can_update} class="can-update">
        "the update they're offered is safe"
      </Figure>
      <Figure label="Can't update" count={split.stuck} class="stuck">
        "they're offered no safe update"
      </Figure>
    </dl>
    <svg
      class.nobody={split.total() == 0}
      viewBox="0 0 {crowd_size / rows * 12} {rows * 19}"
      aria-hidden="true"
    >
      for at in 0..@phones.total() {
        <rect
          x={at / rows * 12 + 1}
          y={at % rows * 19 + 1}
          width="9"
          height="16"
          rx="2"
          class.phone-can-update={@phones.unaffected <= at < @phones.total() - @phones.stuck}
          class.phone-stuck={at >= @phones.total() - @phones.stuck}
          style.transition-delay="{(crowd_size - at) * 2}ms"
        />
      }
    </svg>
    <p class="scale">{scale(split.total())}</p>
  </section>
}

view Figure(label: Str, count: Int, children: view(), ...div) {
  <div ...>
    <dt>{label}</dt>
    <dd class="figure">{locale.number(count)}</dd>
    <dd class="gloss">children()</dd>
  </div>
}

// The affected are rounded up, so that a few stuck customers don't vanish in a large crowd.
fn in_phones(customers: Split) -> Split {
  total = customers.total()
  if total <= crowd_size { return customers }
  stuck = (customers.stuck * crowd_size).ceil_div(total)
  can_update = min((customers.can_update * crowd_size).ceil_div(total), crowd_size - stuck)
  Split { unaffected: crowd_size - can_update - stuck, can_update, stuck }
}

fn scale(total: Int) -> Text {
  if total == 0 { return "No customers have been entered yet." }
  if total <= crowd_size { return "Each phone is one customer." }
  "Each phone is about {words.customers((total + crowd_size / 2) / crowd_size)}."
}
