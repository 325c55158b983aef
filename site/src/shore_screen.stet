// A shared shore, as its players and its keeper see it.
import ../../src/shores
import ./game { Game, HowToPlay }
import ./layout { Shell }

view ShoreScreen(id: Text) at "/shores/{id}" in Shell {
  live shore = await Server.shores.one(id)
  live weather = @shore.board.design.weather

  <title>{@shore.name}</title>
  <main class="flow">
    <header>
      <hgroup>
        <h1>{@shore.name}</h1>
        <p>"Kept by {@shore.keeper}. It's {@weather.name}, so {@weather.effect}."</p>
      </hgroup>
    </header>
    <Game board={@shore.board} own_stretch={none} tenders={[]} on.move={}>
      <HowToPlay weather={@weather}/>
    </Game>
  </main>
}
