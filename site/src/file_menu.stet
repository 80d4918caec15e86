// Saving the board to a file, opening one, and starting over.
import browser
import icons { Icon }
import json
import uploads
import widgets/dialog
import widgets/menus
import widgets/toasts
import ./rules/example
import ./rules/reading
import ./rules/scenario { Scenario }
import ./sections
import ./state

// A real board takes a few kilobytes, so anything this large is the wrong file.
const max_file_size = 1_000_000

// A board that's to take this one's place, and what to say when it has.
data Replacement { board: Scenario, news: Text }

var proposed: Replacement? = none

pub view FileMenu() {
  var is_opening = false

  <menus.Menu class="ghost" aria-label="File">
    view label() { "File" <Icon name={icons.chevron_down}/> }
    <menus.MenuItem on.click={download()}>"Save to a file"</menus.MenuItem>
    <menus.MenuItem on.click={@is_opening = true}>"Open a file…"</menus.MenuItem>
    <menus.MenuItem on.click={start_blank()}>"Start a blank board"</menus.MenuItem>
    <menus.MenuItem on.click={propose(example.bank(state.today), "Loaded the example.")}>
      "Load the example"
    </menus.MenuItem>
  </menus.Menu>
  if @is_opening { <OpenDialog on.close={@is_opening = false}/> }
  if @proposed is some(replacement) { <ReplaceDialog replacement={replacement}/> }
}

pub fn start_blank() {
  propose(Scenario.blank(state.today), "Started a blank board.")
}

// Undo doesn't outlast a reload, so this asks first if any work could be lost.
fn propose(board: Scenario, news: Str) {
  state.catch_up()
  replacement = Replacement { board, news }
  if state.is_unreadable or has_work(state.scenario) {
    @proposed = replacement
  } else {
    carry_out(replacement)
  }
}

fn has_work(board: Scenario) -> Bool {
  is_empty = board.plan.features.is_empty() and board.plan.versions.is_empty()
  not is_empty and not example.is_untouched(board)
}

fn carry_out(replacement: Replacement) {
  state.replace_board(replacement.board)
  sections.show(:board)
  toasts.show("{replacement.news} Undo brings back the last one.")
  @proposed = none
}

view ReplaceDialog(replacement: Replacement) {
  // The question stays open, since the page can't tell whether the download was kept.
  fn save_first() {
    if state.is_unreadable { download_unreadable() }
    if not state.is_unreadable or has_work(state.scenario) { download() }
  }

  <dialog.AlertDialog aria-label="Replace the board" on.close={@proposed = none}>
    <form on.submit={carry_out(replacement)}>
      <h2>"Replace this board?"</h2>
      <p>
        if state.is_unreadable {
          "The board that this browser had saved couldn't be read, and Undo won't bring it back."
        } else {
          "Undo can bring it back only until you reload the page, or change the board in another tab. After that it's gone, unless you've saved it to a file."
        }
      </p>
      <footer>
        <button type="button" on.click={save_first()}>"Save to a file first"</button>
        <button type="button" autofocus on.click={@proposed = none}>"Cancel"</button>
        <button class="danger">"Replace"</button>
      </footer>
    </form>
  </dialog.AlertDialog>
}

fn download() {
  Files.download(File([json.encode(state.scenario)], "retirement-board.json"))
}

pub fn download_unreadable() {
  text = state.saved_text() else return
  Files.download(File([text], "unreadable-board.json"))
}

view OpenDialog(on.close) {
  var problem: Text? = none

  action open(files: List<File>) {
    skip if running

    file = files.first() else return
    name = Files.name(file)
    if await read_board(file) is some(scenario) {
      propose(scenario, "Opened {name}.")
      await on.close()
    } else {
      @problem = "{name} isn't a board that was saved from this page. Nothing has changed."
    }
  }

  <dialog.Dialog aria-label="Open a file" on.close={on.close()}>
    <div class="stack">
      <h2>"Open a file"</h2>
      <uploads.DropZone class="empty" on.files={open(value)}>
        <p>"Drop a saved board here. It takes the place of this one."</p>
        <uploads.FileButton accept=".json" multiple={false} on.files={open(value)}>
          "Choose a file"
        </uploads.FileButton>
      </uploads.DropZone>
      if @problem is some(message) { <p class="alert danger" role="alert">{message}</p> }
      <footer class="row"><button class="end" on.click={on.close()}>"Cancel"</button></footer>
    </div>
  </dialog.Dialog>
}

fn read_board(file: File) -> Scenario? {
  if Files.size(file) > max_file_size { return none }
  reading.read_board(try await Files.read_text(file))
}
