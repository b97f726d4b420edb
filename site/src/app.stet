import widgets/dialog
import widgets/tabs
import widgets/toasts
import ./bench
import ./demo
import ./desk
import ./keys
import ./nav { Screen }
import ./rules/crowd
import ./rules/day { Day }
import ./views/challenges { ChallengeNews }
import ./views/correction { CorrectionDialog }
import ./views/explainer { Explainer }
import ./views/laboratory { Laboratory }
import ./views/projector { Projector }
import ./views/report { Report }
import ./views/setup { Setup }
import ./views/simulation { DemoChoices, DemoStage }
import ./views/stage { LiveStage }
import ./views/today { Today }

// Whatever is pressed, on any screen, only these functions write to the browser's storage.
claim never uses Storage.set except [desk.record, desk.clear, bench.paste, bench.remove, bench.undo]

// The day is only cleared once the host has said yes to that very question.
claim before desk.clear(_) { dialog.confirm(title: today.clear_question) returned true }
claim never uses Day.clear except [desk.clear]

// The same goes for stopping a challenge.
claim before Day.stop_challenge(_, _) {
  dialog.confirm(title: challenges.stop_question) returned true
}

view Page() {
  if nav.is_for_crowd {
    <Projector showing={crowd.showing(desk.today)} pair={crowd.latest_pair(desk.today)}/>
  } else {
    <HostScreens/>
  }
}

view HostScreens() {
  <div class="page" on.keydown={keys.press(event)}>
    <header class="masthead" id="masthead">
      <h1><span class="logo" aria-hidden="true"></span>"Bell Game Scoreboard"</h1>
      <tabs.Tabs
        id="screens"
        aria-label="Screens"
        items={Screen.all}
        selected={nav.screen}
        on.select={nav.show(value)}
      >
        view label(screen) { {screen.label} }
      </tabs.Tabs>
    </header>
    <main>
      <tabs.Panel id="screens" class="screen">
        if desk.is_unsaved {
          <p class="alert danger" role="alert">
            "The games aren't being saved, as this browser's storage is full or turned off, or "
            "another tab has saved since. A reload would lose the latest rounds, so download them "
            "from Today."
          </p>
        }
        match nav.screen {
          :game => <GameScreen/>
          :lab => <Laboratory/>
          :today => <Today/>
          :why => <Explainer/>
        }
      </tabs.Panel>
    </main>
    <dialog.ConfirmDialog/>
    <toasts.ToastList/>
  </div>
}

view GameScreen() {
  if desk.is_unreadable {
    <p class="alert warning" role="alert">
      "The saved games couldn't be read, so the day starts afresh."
    </p>
  }
  if desk.current is some(game) {
    <LiveStage game={game}/>
    <ChallengeNews/>
    <Report game={game}/>
  } else if demo.current is some(shown) {
    <DemoStage shown={shown}/>
    <ChallengeNews/>
    <Report game={shown.game}/>
  } else {
    <Setup/>
    <ChallengeNews/>
    <DemoChoices/>
  }
  <CorrectionDialog/>
}
