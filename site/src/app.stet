// A board that moves old server features toward shutdown, and counts who each move would strand.
import icons { Icon }
import widgets/toasts
import ./board/screen { BoardScreen }

view Page() {
  <div class="app">
    <header class="top">
      <h1><Icon name={icons.sunset}/>"Old Feature Retirement Board"</h1>
    </header>
    <main><BoardScreen/></main>
    <toasts.ToastList/>
  </div>
}
