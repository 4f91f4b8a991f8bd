// What you can do with the made street that you're playing.
import icons { Icon }
import widgets/toasts
import ./my_streets
import ./trial { Playable }
import ./words

pub view Sharing(playable: Playable) {
  <div class="sharing">
    if not my_streets.has(playable.design) {
      <button on.click={keep(playable)}><Icon name={icons.bookmark}/>"Keep this street"</button>
    }
  </div>
}

fn keep(playable: Playable) {
  my_streets.save(playable) catch failure {
    return toasts.show(words.not_saved(failure), kind: :error, duration: 15s)
  }

  toasts.show("It's in My streets now.", kind: :success)
}
