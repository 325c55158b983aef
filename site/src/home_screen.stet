// The first screen lists the shores that someone keeps or has joined.
import ../../src/shores
import ./layout { Layout }

view HomeScreen() at "/" in Layout {
  live my_shores = await Server.shores.mine()

  <header>
    <h1>"Your shores"</h1>
    <button on.click={Server.sign_out("/")}>"Sign out"</button>
  </header>
  if @my_shores.is_empty() { <p class="empty">"You aren't on a shore yet."</p> }
  <ul class="list">
    for shore in @my_shores { <li>{shore.name}</li> }
  </ul>
}
