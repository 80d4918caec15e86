// Says why an entry was refused, with no more than one copy of each message on the screen.
import widgets/toasts

var times_shown = Map<Text, Int>()

// A repeat takes the place of the last copy, so it gets its full time and is read out again.
pub action show(message: Text) {
  overlap if running

  turn = (@times_shown.get(message) else 0) + 1
  @times_shown[message] = turn

  // Only a toast that has a button can be taken back, which is done by no longer waiting for it.
  await race(
    () => {
      _ = await toasts.show_with_button(message, "OK", kind: :error, duration: 5s)
    },
    () => { await until @times_shown.get(message) != turn },
  )
}
