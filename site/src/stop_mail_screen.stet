// The page that the end of each mail links to. It's the same whoever is signed in.
import router
import ../../src/subscriptions
import ./layout { Layout }

// The link is /stop-mail#CODE. Opening a second one in the same tab changes only the code.
view StopMailScreen() at "/stop-mail" in Layout {
  var is_off = false

  fn turn_off() {
    await Server.subscriptions.turn_off(router.fragment())
    @is_off = true
    router.replace("/stop-mail")
  }

  <title>"Turn off your mail"</title>
  <main class="flow narrow">
    <h1>"Turn off your mail"</h1>
    if @is_off and router.fragment().is_empty() {
      <p role="status">"Your mail is off. You can turn it on again in Settings."</p>
    } else {
      <form class="card" on.submit={await turn_off()}>
        <p>
          "This stops the reminders, requests and results that No Spend Match sends to the address where you got this link. Joining codes and password resets still come."
        </p>
        <button class="primary">"Turn off all three"</button>
      </form>
    }
  </main>
}
