// The fields for the team's limit and its period of notice.
import ../entry/number_field { NumberField }
import ../entry/typed_count
import ../rules/assumptions { Notice, longest_notice }
import ../state

pub view LimitField() {
  <label class="setting">
    "Most customers we'd strand"
    <NumberField
      id="field-limit"
      inputmode="numeric"
      saved="{state.assumptions.limit}"
      parse={typed_count.read_count}
      refusal="The limit {typed_count.allowed}."
      on.enter={state.change(it => it.assumptions.limit = value)}
    />
  </label>
}

pub view NoticeField() {
  <label class="setting">
    "Months of notice"
    <NumberField
      id="field-notice"
      inputmode="numeric"
      saved="{state.assumptions.notice}"
      parse={read_notice}
      refusal="The notice must be a whole number of months from 0 to {longest_notice}."
      on.enter={state.change(it => it.assumptions.notice = value)}
    />
  </label>
}

fn read_notice(text: Str) -> Notice? { Notice.of(try typed_count.read_count(text)) }
