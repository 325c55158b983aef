// Where a keeper gives each stretch a wish, beside the most homes that it could get.
import editing { Draft }
import ../../share/design { CreatureId, Design, Need }
import ../../share/most_homes
import ../../share/plan { Plan, read_ground, read_tides }
import ../../share/words
import ./layout { Field }

// `saved_count` stands in for the number of stretches while that's half typed.
pub view WishList(edit draft: Draft<Plan>, saved_count: Int) {
  live count = @draft.stretch_count.value() else saved_count
  live ids = @draft.creatures.filter_map(creature => creature.id.value())
  live chosen = @draft.wishes.map(wish => wish.creature_id.value())

  // A field that doesn't fit stops the form, even once it's out of sight.
  task tidy {
    restart on @count, @ids, @chosen

    for stretch, creature_id in @chosen {
      is_there = creature_id is some(id) and @ids.has(id)
      if creature_id is not none and not is_there { @draft.wishes[stretch].creature_id.set(none) }
      is_shown = is_there and stretch < @count
      if not is_shown and @draft.wishes[stretch].homes.value() is none {
        @draft.wishes[stretch].homes.set(1)
      }
    }
  }

  <div class="card stack">
    <hgroup>
      <h2>"Wishes"</h2>
      <p>
        "A stretch can wish for some homes there for one creature. Each wish's most is what everyone's rocks could give it, if nothing else mattered."
      </p>
    </hgroup>
    for stretch in 0..@count { <WishFields draft={edit @draft} stretch={stretch}/> }
  </div>
}

view WishFields(edit draft: Draft<Plan>, stretch: Int) {
  live letter = words.stretch_letter(stretch)
  live creature_id = @draft.wishes[stretch].creature_id.value()
  live design = @creature_id.map(id => design_for(@draft, id)) else none
  live most = @design.map(it => most_homes.in_stretch(it, it.creatures[0], stretch))

  <div class="wish-fields">
    <label>
      "{@letter} wishes for"
      <select value={edit @draft.wishes[stretch].creature_id}>
        <option value="">"No wish"</option>
        for creature in @draft.creatures {
          <option value={creature.id.text()}>{creature.name.text()}</option>
        }
      </select>
    </label>
    if @creature_id is not none {
      <Field
        label="Homes in {@letter}"
        type="number"
        value={edit @draft.wishes[stretch].homes}
        required
      />
      <output
        class.danger={@most is some(most) and (@draft.wishes[stretch].homes.value() else 0) > most}
      >
        if @most is some(most) { "At most {most}" }
      </output>
    }
  </div>
}

// The design with just one of its creatures. This reads only the fields that a wish's most depends
// on, so the most stays there while its wish is half typed, and isn't worked out again needlessly.
fn design_for(draft: Draft<Plan>, creature_id: CreatureId) -> Design? {
  creature = try draft.creatures.first_where(it => it.id.value() == creature_id)
  need = try draft.needs.first_where(it => it.creature_id.value() == creature_id)
  Design {
    ground: try read_ground(draft.ground.text()),
    tides: try read_tides(draft.tides.text()),
    weather: try draft.weather.value(),
    creatures: [try creature.value()],
    stretch_count: try draft.stretch_count.value(),
    rocks_each: try draft.rocks_each.value(),
    needs: [try need.value()],
  }
}
