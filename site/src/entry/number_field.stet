// A field for one number, which passes on only what can be read, and says why it refuses the rest.
import browser
import ../refusals
import ./pasting

// `refusal` is shown if `parse` turns the text down.
pub view NumberField<T: Owned + Copy>(
  saved: Text,
  parse: fn(Str) -> T?,
  refusal: Text,
  on.enter: T,
  ...input,
) {
  fn enter(text: Str) {
    if parse(text) is some(number) { on.enter(number) } else { refusals.show(refusal) }
  }

  // The saved value comes back, since the field may have been emptied for the paste.
  fn check_paste(event: TextEvent) {
    if not pasting.stops_several_cells(event) { return }
    refusals.show(pasting.one_at_a_time)
    if browser.event_of(event.handle)?.target?.as<HTMLInputElement>() is some(field) {
      field.value = saved
    }
  }

  <input
    value={saved}
    on.change={enter(value)}
    on.paste={check_paste(event)}
    on.beforeinput={check_paste(event)}
    ...
  />
}
