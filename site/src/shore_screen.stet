// A shared shore, as its players and its keeper see it.
import ../../src/shores
import ./crew { Crew, StretchPicker }
import ./game { Game, HowToPlay }
import ./layout { Shell }
import ./shore_menu { ShoreMenu }

view ShoreScreen(id: Text) at "/shores/{id}" in Shell {
  live shore = await Server.shores.one(id)
  live weather = @shore.board.design.weather
  live tenders = List.filled_by(
    @shore.board.design.stretch_count,
    stretch => crew.tender_of(@shore, stretch)?.name,
  )

  <title>{@shore.name}</title>
  <main class="flow">
    <header>
      <hgroup>
        <h1>{@shore.name}</h1>
        <p>"Kept by {@shore.keeper}. It's {@weather.name}, so {@weather.effect}."</p>
      </hgroup>
      <ShoreMenu shore={@shore}/>
    </header>
    if @shore.own_stretch is none { <StretchPicker shore={@shore}/> }
    <Game board={@shore.board} own_stretch={@shore.own_stretch} tenders={@tenders} on.move={}>
      <h2>"On this shore"</h2>
      <Crew shore={@shore}/>
      <HowToPlay weather={@weather}/>
    </Game>
  </main>
}
