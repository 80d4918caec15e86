// Saving the board to a file, opening one, and starting over.
import browser
import icons { Icon }
import json
import uploads
import widgets/dialog
import widgets/menus
import widgets/toasts
import ./rules/example
import ./rules/reading
import ./rules/scenario { Scenario }
import ./sections
import ./state

// A real board takes a few kilobytes, so anything this large is the wrong file.
const max_file_size = 1_000_000

pub view FileMenu() {
  var is_opening = false

  <menus.Menu class="ghost" aria-label="File">
    view label() { "File" <Icon name={icons.chevron_down}/> }
    <menus.MenuItem on.click={download()}>"Save to a file"</menus.MenuItem>
    <menus.MenuItem on.click={@is_opening = true}>"Open a file…"</menus.MenuItem>
    <menus.MenuItem on.click={start_blank()}>"Start a blank board"</menus.MenuItem>
    <menus.MenuItem on.click={replace_board(example.bank(state.today), "Loaded the example.")}>
      "Load the example"
    </menus.MenuItem>
  </menus.Menu>
  if @is_opening { <OpenDialog on.close={@is_opening = false}/> }
}

pub fn start_blank() {
  replace_board(Scenario.blank(state.today), "Started a blank board.")
}

fn replace_board(scenario: Scenario, news: Str) {
  state.replace_board(scenario)
  sections.show(:board)
  toasts.show("{news} Undo brings back the last one.")
}

fn download() {
  Files.download(File([json.encode(state.scenario)], "retirement-board.json"))
}

view OpenDialog(on.close) {
  var problem: Text? = none

  action open(files: List<File>) {
    skip if running

    file = files.first() else return
    name = Files.name(file)
    if await read_board(file) is some(scenario) {
      replace_board(scenario, "Opened {name}.")
      await on.close()
    } else {
      @problem = "{name} isn't a board that was saved from this page. Nothing has changed."
    }
  }

  <dialog.Dialog aria-label="Open a file" on.close={on.close()}>
    <div class="stack">
      <h2>"Open a file"</h2>
      <uploads.DropZone class="empty" on.files={open(value)}>
        <p>"Drop a saved board here. It takes the place of this one."</p>
        <uploads.FileButton accept=".json" multiple={false} on.files={open(value)}>
          "Choose a file"
        </uploads.FileButton>
      </uploads.DropZone>
      if @problem is some(message) { <p class="alert danger" role="alert">{message}</p> }
      <footer class="row"><button class="end" on.click={on.close()}>"Cancel"</button></footer>
    </div>
  </dialog.Dialog>
}

fn read_board(file: File) -> Scenario? {
  if Files.size(file) > max_file_size { return none }
  reading.read_board(try await Files.read_text(file))
}
