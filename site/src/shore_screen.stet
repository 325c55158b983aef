// A shared shore, as its players and its keeper see it.
import widgets/tabs
import ../../share/board { Move }
import ../../src/account
import ../../src/rocks
import ../../src/shores { ShoreView }
import ./crew { Crew, StretchPicker }
import ./diary_list { DiaryList }
import ./game { Game, HowToPlay }
import ./layout { Shell }
import ./shore_menu { ShoreMenu }

view ShoreScreen(id: Text) at "/shores/{id}" in Shell {
  live me = await Server.account.me()
  live shore = await Server.shores.one(id)
  live weather = @shore.board.design.weather
  live tenders = List.filled_by(
    @shore.board.design.stretch_count,
    stretch => crew.tender_of(@shore, stretch)?.name,
  )

  // A rock lands at once, and goes back by itself if the server refuses it.
  live unsaved =
    Server.rocks.move.pending.filter(call => call.args.id == id).map(call => call.args.wanted)
  live board = @shore.board.preview(@shore.own_stretch, @unsaved)

  <title>{@shore.name}</title>
  <main class="flow">
    <header>
      <hgroup>
        <h1>{@shore.name}</h1>
        <p>"Kept by {@shore.keeper}. It's {@weather.name}, so {@weather.effect}."</p>
      </hgroup>
      <ShoreMenu shore={@shore} may_copy={@me.may_make_shores}/>
    </header>
    if @shore.is_paused {
      <p class="alert warning" role="status">
        "Rocks down! Building is paused, but you can still run the tide."
      </p>
    }
    if @shore.own_stretch is none { <StretchPicker shore={@shore}/> }
    <Game
      board={@board}
      own_stretch={if @shore.is_paused { none } else { @shore.own_stretch }}
      tenders={@tenders}
      on.move={move_rock(id, value)}
    >
      <SidePanel shore={@shore}/>
    </Game>
  </main>
}

// Nothing awaits a move, so it's never taken for an earlier one.
fn move_rock(id: Text, wanted: Move) { Server.rocks.move(id, wanted) }

table Topic | label: Str {
  players   | "Players"
  diary     | "Diary"
  help      | "How to play"
}

view SidePanel(shore: ShoreView) {
  var topic = Topic.players

  <h2>"On this shore"</h2>
  <tabs.Tabs
    id="side"
    aria-label="On this shore"
    items={Topic.all}
    selected={@topic}
    on.select={@topic = value}
  >
    view label(choice) { {choice.label} }
  </tabs.Tabs>
  <tabs.Panel id="side">
    match @topic {
      :players => <Crew shore={shore}/>
      :diary => <DiaryList entries={shore.diary}/>
      :help => <HowToPlay weather={shore.board.design.weather}/>
    }
  </tabs.Panel>
}
