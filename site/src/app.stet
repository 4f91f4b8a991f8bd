// The page as a whole. README.md says what each of the other files is for.
import icons { Icon }
import router
import ./controls { Controls }
import ./game { max_homecomings }
import ./help { Help }
import ./keys
import ./news { News }
import ./peek { PeekBar }
import ./plates { Plates }
import ./progress
import ./session
import ./sound { MuteButton }
import ./stage { Stage }
import ./street_list { StreetList }
import ./town { StreetNumber }
import ./verdict { Verdict }

// Nothing writes to the browser's storage but saving a win, and the Mute button.
claim never uses Storage.set except [progress.record, MuteButton]

type Overlay = streets | help

var overlay: Overlay? = none

view Page(street: Text = "") at "/" {
  // The address says which street is open, so that a link or the Back button can change it.
  task follow_address {
    restart on street

    if StreetNumber.of(street.to_int() else 0) is some(number) {
      session.open(number)
    } else {
      router.replace("/?street={StreetNumber.of(progress.first_unfinished(1)) else 1}")
    }
  }

  <title>"{session.game.street.name} · Zucchini over the Fence"</title>
  <main on.keydown={keys.press(event)}>
    <Header/>
    <div class="board">
      <Stage key={session.number}/>
      <PeekBar/>
      <Plates/>
      <Verdict/>
    </div>
    <News/>
    <Controls/>
    if @overlay == :streets { <StreetList on.close={@overlay = none}/> }
    if @overlay == :help { <Help on.close={@overlay = none}/> }
  </main>
}

view Header() {
  <header>
    <hgroup>
      <h1>"Zucchini over the Fence"</h1>
      <h2>"{session.number}. {session.game.street.name}"</h2>
    </hgroup>
    <Homecomings/>
    <nav>
      <button on.click={@overlay = :streets}><Icon name={icons.signpost}/>"Streets"</button>
      <MuteButton/>
      <button aria-label="How to play" title="How to play" class="icon" on.click={@overlay = :help}>
        <Icon name={icons.circle_question_mark}/>
      </button>
    </nav>
  </header>
}

view Homecomings() {
  count = session.game.homecomings()

  <p class="homecomings">
    "Came home: {count} of {max_homecomings}"
    for i in 0..max_homecomings {
      <span class.used={i < count}><Icon name={icons.house}/></span>
    }
  </p>
}
