import widgets/dialog
import widgets/toasts
import ./desk
import ./views/report { Report }
import ./views/setup { Setup }
import ./views/stage { LiveStage }

view Page() {
  <div class="page">
    <header class="masthead">
      <h1><span class="logo" aria-hidden="true"></span>"Bell Game Scoreboard"</h1>
    </header>
    <main>
      if desk.is_unreadable {
        <p class="alert warning" role="alert">
          "The saved games couldn't be read, so the day starts afresh."
        </p>
      }
      if desk.current is some(game) {
        <LiveStage game={game}/>
        <Report game={game}/>
      } else {
        <Setup/>
      }
    </main>
    <dialog.ConfirmDialog/>
    <toasts.ToastList/>
  </div>
}
