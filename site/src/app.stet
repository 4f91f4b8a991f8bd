// The page as a whole. README.md says what each of the other files is for.
import icons { Icon }
import widgets/dialog
import widgets/toasts
import ./arrival
import ./attempt
import ./controls { Controls }
import ./design { Design }
import ./editor { Editor }
import ./game { max_homecomings }
import ./half_played
import ./help { Help }
import ./hint_cost
import ./hints
import ./keys
import ./link_notice { LinkNotice }
import ./my_streets
import ./news { News }
import ./peek { PeekBar }
import ./plates { Plates }
import ./progress
import ./session
import ./sharing { BrowserCopier, Copier, Sharing }
import ./sound { MuteButton }
import ./stage { Stage }
import ./street_list { StreetList }
import ./verdict { Verdict }

// Nothing writes to the browser's storage but saving a win, My streets, the half-played street and
// the Mute button.
claim never uses Storage.set except [
  progress.record,
  progress.record_layout,
  my_streets.write,
  half_played.write,
  MuteButton,
]

claim never uses progress.record except [session.save_win]

// No button or key can charge for a hint without looking for a route first.
claim never uses session.ask_for_hint except [hints.ask]

// No new throw is made without the remembered game, which may have another tab's hint.
claim never uses attempt.Attempt.throw except [hint_cost.throw_and_settle, attempt.pick_up]

with Copier = BrowserCopier {}

type Overlay = streets | help | editor(start: Design, is_listed: Bool)

var overlay: Overlay? = none

view Page() at "/" {
  task follow_address {
    restart on arrival.visit

    await arrival.follow_address()
  }

  <title>
    "{if arrival.notice is none { "{session.name} · " } else { "" }}Zucchini over the Fence"
  </title>
  <main on.keydown={if arrival.notice is none and @overlay is none { keys.press(event) }}>
    <Header/>
    if arrival.notice is some(notice) {
      <LinkNotice notice={notice} on.list={@overlay = :streets}/>
    } else {
      <div class="board">
        // People glide to wherever they're put, and the key stops them from gliding in from another
        // street's yards. Made streets share one key, so they do glide from one to the next.
        <Stage key={if session.venue is :numbered(number) { number } else { 0 }}/>
        <PeekBar/>
        <Plates/>
        <Verdict/>
      </div>
      <News/>
      <Controls/>
    }
    if @overlay == :streets {
      <StreetList
        on.close={@overlay = none}
        on.make={make_a_street()}
        on.edit={@overlay = :editor(value, true)}
      />
    }
    if @overlay is some(:editor(start, is_listed)) {
      <Editor
        start={start}
        edited={if is_listed { start } else { none }}
        on.cancel={@overlay = :streets}
        on.save={@overlay = none}
      />
    }
    if @overlay == :help { <Help on.close={@overlay = none}/> }
    <dialog.ConfirmDialog/>
    <toasts.ToastList/>
  </main>
}

// Behind a notice, this copies the last street that was open, or street 1 if none has been. A made
// one then comes without its name, which its plan doesn't have.
fn make_a_street() {
  plan = session.game.street
  copied = Design {
    name: arrival.current?.design()?.name else plan.name,
    layout: design.layout_of(plan),
  }

  @overlay = :editor(copied, false)
}

view Header() {
  <header>
    <hgroup>
      <h1>"Zucchini over the Fence"</h1>
      if arrival.current is some(:numbered(number)) { <h2>"{number}. {session.name}"</h2> }
      if arrival.current is some(:made(_)) { <h2 class="made-name">{session.name}</h2> }
    </hgroup>
    if arrival.notice is none { <Homecomings/> }
    if arrival.current is some(:made(playable)) {
      // The key closes the link's dialog when you leave, even if you come straight back.
      <Sharing key={arrival.visit} playable={playable}/>
    }
    <nav>
      <button on.click={@overlay = :streets}><Icon name={icons.signpost}/>"Streets"</button>
      <MuteButton/>
      <button aria-label="How to play" title="How to play" class="icon" on.click={@overlay = :help}>
        <Icon name={icons.circle_question_mark}/>
      </button>
    </nav>
  </header>
}

view Homecomings() {
  count = session.game.homecomings()

  <p class="homecomings">
    "Came home: {count} of {max_homecomings}"
    for i in 0..max_homecomings {
      <span class.used={i < count}><Icon name={icons.house}/></span>
    }
  </p>
}
