// The fields of a keeper's form, under a picture of the shore that they describe.
import editing { Draft }
import icons { Icon }
import ../../share/board { Board }
import ../../share/design { Creature, CreatureId, DryHours, Look, Need, Weather, max_creatures }
import ../../share/habitat
import ../../share/numbering
import ../../share/plan { Plan, read_ground, read_tides, write_levels }
import ../../share/water { Height }
import ./goals { Goals }
import ./layout { Field }
import ./level_painter { LevelPainter }
import ./picture { ShorePicture, Sprite }
import ./tide_clock { TideClock }
import ./wish_fields { WishList }

// `board` is the shore that the draft started from.
pub view PlanFields(edit draft: Draft<Plan>, board: Board) {
  <div class="columns basics">
    <Field label="Shore name" value={edit @draft.name} required/>
    <label>
      "Weather"
      <select value={edit @draft.weather}>
        for weather in Weather.all {
          <option value={weather.name}>"{weather.label}: {weather.effect}"</option>
        }
      </select>
    </label>
    <Field label="Stretches" type="number" value={edit @draft.stretch_count} required/>
    <Field label="Rocks for each" type="number" value={edit @draft.rocks_each} required/>
  </div>
  <Preview
    start={board}
    planned={@draft.value()?.design().map(planned => board.redesigned(planned))}
  />
  <div class="columns"><GroundField draft={edit @draft}/><TidesField draft={edit @draft}/></div>
  <CreatureList draft={edit @draft}/>
  <WishList draft={edit @draft} saved_count={board.design.stretch_count}/>
}

// While a field is half typed, the last shore stays there unseen, so that the form doesn't jump.
view Preview(start: Board, planned: Board?) {
  var hour: water.Hour = 13
  var pressed: CreatureId? = none
  var last = start
  live shown = planned else @last

  task remember {
    restart on planned

    if planned is some(board) { @last = board }
  }

  <div class="card preview">
    <div class.unseen={planned is none}>
      <Goals habitats={habitat.survey(@shown)} design={@shown.design} pressed={edit @pressed}/>
      <ShorePicture
        board={@shown}
        hour={@hour}
        only={goals.pressed_creature(@shown.design, @pressed)}
      />
      <div class="clock"><TideClock tides={@shown.design.tides} hour={edit @hour}/></div>
    </div>
    if planned is none {
      <p class="muted">
        "The shore shows here when every field is right. Save to see what's wrong."
      </p>
    }
  </div>
}

view GroundField(edit draft: Draft<Plan>) {
  live levels: List<Height> = read_ground(@draft.ground.text()) else List<Height>()

  <div class="card stack">
    <hgroup><h2>"Ground"</h2><p>"Draw it or type it: 8 to 48 heights, from 0 to 12."</p></hgroup>
    <LevelPainter
      levels={@levels}
      color="#d9b877"
      on.paint={editing.enter(edit @draft.ground, write_levels(value))}
    />
    <Field label="Heights, from the sea to the cliff" value={edit @draft.ground} required/>
  </div>
}

view TidesField(edit draft: Draft<Plan>) {
  live levels: List<Height> = read_tides(@draft.tides.text()) else List<Height>()

  <div class="card stack">
    <hgroup><h2>"Tides"</h2><p>"Draw them or type them: 24 levels, from 0 to 12."</p></hgroup>
    <LevelPainter
      levels={@levels}
      color="#45b4dc"
      on.paint={editing.enter(edit @draft.tides, write_levels(value))}
    />
    <Field label="Levels for each hour, from midnight" value={edit @draft.tides} required/>
  </div>
}

view CreatureList(edit draft: Draft<Plan>) {
  live ids = @draft.creatures.filter_map(creature => creature.id.value())
  live need_ids = @draft.needs.filter_map(need => need.creature_id.value())
  live needs = @draft.needs.filter_map(need => need.value())

  // If another tab removes a creature that's being edited here, that stays but its need goes.
  var last_hours = Map<CreatureId, DryHours>()

  task remember_needs {
    restart on @needs

    for need in @needs { @last_hours[need.creature_id] = need.dry_hours }
  }

  // Creatures also come and go by another tab's save, and by a draft from before there were needs.
  task give_each_a_need {
    restart on @ids, @need_ids

    for row, id in reverse @need_ids {
      if not @ids.has(id) { _ = @draft.needs.remove(row) }
    }

    for id in @ids {
      if not @need_ids.has(id) {
        @draft.needs.push(Draft.of(Need { creature_id: id, dry_hours: @last_hours.get(id) else 0 }))
      }
    }
  }

  fn add_creature() {
    id = Random.below(1 << 50)
    name = numbering.for_new_creature(@draft.creatures.map(it => Text(it.name.text())))
    creature = Creature { id, name, look: :starfish, dry_hours: 2, homes_wanted: 3 }
    @draft.creatures.push(Draft.of(creature))
  }

  <div class="card stack">
    <hgroup>
      <h2>"Creatures"</h2>
      <p>
        "Each is happy once it has the homes that it wants. A spot is a home if its longest dry spell is from what the creature needs to what it can bear."
      </p>
    </hgroup>
    for i, creature in @draft.creatures {
      <div class="creature">
        <CreatureFields creature={edit @draft.creatures[i]}>
          if @need_ids.find_where(id => id == creature.id.value()) is some(row) {
            <Field
              label="Dry hours it needs"
              type="number"
              value={edit @draft.needs[row].dry_hours}
              required
            />
          }
        </CreatureFields>
        <button
          type="button"
          class="ghost icon"
          aria-label="Remove {creature.name.text()}"
          disabled={@draft.creatures.size == 1}
          on.click={_ = @draft.creatures.remove(i)}
        >
          <Icon name={icons.trash}/>
        </button>
      </div>
    }
    <div>
      <button
        type="button"
        disabled={@draft.creatures.size >= max_creatures}
        on.click={add_creature()}
      >
        <Icon name={icons.plus}/>"Add a creature"
      </button>
    </div>
  </div>
}

// `children` is the field for its need.
view CreatureFields(edit creature: Draft<Creature>, children: view()) {
  <Sprite look={@creature.look.value() else :fish}/>
  <Field label="Name" value={edit @creature.name} required/>
  <label>
    "Picture"
    <select value={edit @creature.look}>
      for look in Look.all { <option value={look.name}>{look.name}</option> }
    </select>
  </label>
  children()
  <Field label="Dry hours it can bear" type="number" value={edit @creature.dry_hours} required/>
  <Field label="Homes it wants" type="number" value={edit @creature.homes_wanted} required/>
}
