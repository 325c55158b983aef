// The first screen lists the shores that someone keeps or has joined.
import ../../src/shores
import ./layout { Shell }

view HomeScreen() at "/" in Shell {
  live my_shores = await Server.shores.mine()

  <main class="flow">
    <h1>"Your shores"</h1>
    if @my_shores.is_empty() { <p class="empty">"You aren't on a shore yet."</p> }
    <ul class="list">
      for shore in @my_shores { <li>{shore.name}</li> }
    </ul>
  </main>
}
