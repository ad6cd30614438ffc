// The first screen.
import ../../src/home
import ../../src/invitations
import ./inviting { Inviting }
import ./layout { Shell }

view HomeScreen() at "/" in Shell {
  live overview = await Server.home.overview()
  live sent = await Server.invitations.mine()

  <main class="flow">
    if @overview is some(overview) {
      <h1>"You and {overview.contest.partner_name}"</h1>
    } else {
      <Inviting sent={@sent}/>
    }
  </main>
}
