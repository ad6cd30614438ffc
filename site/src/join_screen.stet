// Where an invitation's link leads. The link is /join#CODE.
import router
import ../../share/terms { Terms }
import ../../src/invitations
import ./layout { Shell }
import ./welcome { HowItWorks }

view JoinScreen() at "/join" in Shell {
  live offer = Server.invitations.offer(router.fragment())

  <title>"Your invitation"</title>
  <main class="flow narrow">
    match @offer {
      none => <p class="spinner" aria-label="Loading"></p>
      some(:open(host_name, agreed)) => <Challenge host_name={host_name} agreed={agreed}/>
      some(:own_link) => <DeadEnd title="This is your own link">"Send it to your partner."</DeadEnd>
      some(:already_playing) => <DeadEnd title="You're already in a match">
        "You can play one at a time."
      </DeadEnd>
      some(:ended) => <DeadEnd title="This link no longer works">
        "Ask your partner for a new one."
      </DeadEnd>
    }
  </main>
}

view Challenge(host_name: Str, agreed: Terms) {
  <hgroup>
    <h1>"{host_name} challenges you"</h1>
    <p>"The match starts today, and you'll each see what the other reports."</p>
  </hgroup>
  <div class="card stack" style.--gap="1.5rem">
    <HowItWorks/>
    if not agreed.stake.is_blank() {
      <p class="alert primary">"The winner gets: {agreed.stake}"</p>
    }
    <button
      class="primary"
      on.click={
        await Server.invitations.accept(router.fragment())
        router.replace("/")
      }
    >
      "Accept the challenge"
    </button>
  </div>
}

view DeadEnd(title: Str, children: view()) {
  <h1>{title}</h1>
  <p>children()</p>
  <p><a href="/">"Go to the scoreboard"</a></p>
}
