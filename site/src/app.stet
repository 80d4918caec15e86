// A board that moves old server features toward shutdown, and counts who each move would strand.
import browser
import icons { Icon }
import widgets/shortcuts
import widgets/tabs
import widgets/toasts
import widgets/tooltips
import ./board/screen { BoardScreen }
import ./entry/count_month { CountMonthDialog }
import ./entry/customers { CustomersScreen }
import ./entry/features { FeaturesScreen }
import ./entry/pace { PaceScreen }
import ./entry/version_dialog { VersionDialog }
import ./file_menu { FileMenu }
import ./sections { Section }
import ./state

type Shortcut = undo | redo

const commands = [
  shortcuts.Command { id: Shortcut.undo, label: "Undo", keys: "mod+z" },
  shortcuts.Command { id: Shortcut.redo, label: "Redo", keys: "mod+shift+z" },
]

view Page() {
  var listener = shortcuts.Listener()

  <div
    class="app"
    on.keydown={match @listener.press(event, commands) else return {
      :undo => state.undo_change()
      :redo => state.redo_change()
    }}
  >
    <header class="top">
      <h1><Icon name={icons.sunset}/>"Old Feature Retirement Board"</h1>
      <tabs.Tabs
        id="sections"
        class="sections"
        aria-label="Sections"
        items={Section.all}
        selected={sections.current}
        on.select={sections.show(value)}
      >
        view label(section) { {section.label} }
      </tabs.Tabs>
      <div class="tools"><HistoryButtons/><FileMenu/></div>
    </header>
    <main>
      if state.is_unreadable { <UnreadableNotice/> }
      <tabs.Panel id="sections" class="section">
        match sections.current {
          :board => <BoardScreen/>
          :features => <FeaturesScreen/>
          :customers => <CustomersScreen/>
          :pace => <PaceScreen/>
        }
      </tabs.Panel>
    </main>
    <VersionDialog/>
    <CountMonthDialog/>
    <toasts.ToastList/>
    <tooltips.Tooltips/>
  </div>
}

// A board that's damaged, or is from a later release, may be the team's only copy.
view UnreadableNotice() {
  <p class="alert warning" role="alert">
    "The board that this browser had saved couldn't be read, so it isn't the one below. Your next change will replace it. "
    <button class="link" on.click={file_menu.download_unreadable()}>
      "Download what was saved"
    </button>
  </p>
}

view HistoryButtons() {
  <button
    class="ghost icon"
    aria-label="Undo"
    data-tip="Undo"
    disabled={not state.can_undo}
    on.click={state.undo_change()}
  >
    <Icon name={icons.undo_2}/>
  </button>
  <button
    class="ghost icon"
    aria-label="Redo"
    data-tip="Redo"
    disabled={not state.can_redo}
    on.click={state.redo_change()}
  >
    <Icon name={icons.redo_2}/>
  </button>
}
