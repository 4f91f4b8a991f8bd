// What stands in for the street while its link is checked, and if it's refused.
import ./arrival { Notice }
import ./words

pub view LinkNotice(notice: Notice, on.list) {
  <section class="link-notice">
    match notice {
      :checking => <p role="status">"Checking that this street can be won…"</p>
      :refused(reason) => {
        (heading, detail) = words.refusal(reason)
        <div role="alert"><h2>{heading}</h2><p>{detail}</p></div>
        <button class="primary" on.click={on.list()}>"Pick a street"</button>
      }
    }
  </section>
}
