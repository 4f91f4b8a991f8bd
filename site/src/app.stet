import icons { Icon }
import ./controls { Controls }
import ./game { max_homecomings }
import ./peek { PeekBar }
import ./plates { Plates }
import ./session
import ./stage { Stage }
import ./verdict { Verdict }
import ./words

view Page() {
  <main>
    <header>
      <hgroup>
        <h1>"Zucchini over the Fence"</h1>
        <h2>{session.game.street.name}</h2>
      </hgroup>
      <Homecomings/>
    </header>
    <div class="board">
      <Stage/>
      <PeekBar/>
      <Plates/>
      <Verdict/>
    </div>
    <p class="news" role="status">
      if session.playback is not none {
        "There it goes…"
      } else if session.game.turns.last() is some(turn) {
        {words.story(turn.trip)}
      } else {
        {session.game.street.advice}
      }
    </p>
    <Controls/>
  </main>
}

view Homecomings() {
  count = session.game.homecomings()

  <p class="homecomings">
    "Came home: {count} of {max_homecomings}"
    for i in 0..max_homecomings {
      <span class.used={i < count}><Icon name={icons.house}/></span>
    }
  </p>
}
