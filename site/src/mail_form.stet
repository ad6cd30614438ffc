// The form for which mail to get, and when.
import editing { Draft }
import widgets/toasts
import ../../share/mail_choices { MailChoices }
import ../../src/subscriptions

pub view MailForm(choices: MailChoices, can_send: Bool) {
  var draft = Draft.of(choices)

  <form
    class="card"
    edits={edit @draft}
    key={1}
    on.submit={
      await Server.subscriptions.choose(form)
      toasts.show("Your mail choices are saved.", kind: :success)
    }
  >
    <h2>"Your mail"</h2>
    if not can_send {
      <p class="alert warning">"This site has no mail set up, so none will be sent."</p>
    }
    <label>
      <input type="checkbox" role="switch" checked={edit @draft.reminders}/>
      "The daily reminder"
    </label>
    <label>
      <input type="checkbox" role="switch" checked={edit @draft.requests}/>
      "Requests and answers"
    </label>
    <label>
      <input type="checkbox" role="switch" checked={edit @draft.results}/>
      "The month's result"
    </label>
    <div>
      <label>
        "Your hour"
        <select aria-label="Your hour" value={edit @draft.hour}>
          for hour in 0..24 { <option value="{hour}">"{hour.zero_pad(2)}:00"</option> }
        </select>
        <small>
          "In your match's time zone. A reminder comes then if you have anything to do, and a result on the 4th."
        </small>
      </label>
    </div>
    <button>"Save mail choices"</button>
  </form>
}
