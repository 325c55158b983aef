// The lists of who would live where: by creature, by hollow and by spot.
import fields
import icons { Icon }
import extra/data_table { column }
import widgets/tabs
import ../../share/board { Board }
import ../../share/design { Creature, Design }
import ../../share/habitat { Habitat }
import ../../share/water { Hour, hours_in_day }
import ../../share/words
import ./picture { Sprite }

table Listing | label: Str {
  creatures   | "Creatures"
  hollows     | "Hollows"
  spots       | "Every spot"
}

pub view Findings(design: Design, habitats: [Habitat]) {
  var listing = Listing.creatures

  <h2>"Who lives where"</h2>
  <tabs.Tabs
    id="findings"
    aria-label="Who lives where"
    items={Listing.all}
    selected={@listing}
    on.select={@listing = value}
  >
    view label(choice) { {choice.label} }
  </tabs.Tabs>
  <tabs.Panel id="findings">
    match @listing {
      :creatures => <ul class="creatures">
        for i, creature in design.creatures key i {
          <CreatureCard design={design} creature={creature} habitats={habitats}/>
        }
      </ul>
      :hollows => <Places
        label="Hollows"
        design={design}
        places={habitat.hollows(habitats)}
        are_hollows={true}
      />
      :spots => <Places
        label="Spots"
        design={design}
        places={habitats.map(it => List.filled(1, it))}
      />
    }
  </tabs.Panel>
}

view CreatureCard(design: Design, creature: Creature, habitats: [Habitat]) {
  live homes = habitat.homes_of(habitats, design, creature)
  live missing = creature.homes_wanted - @homes.size

  <li class="card">
    <div class="portrait"><Sprite look={creature.look}/></div>
    <div class="about">
      <div class="row">
        <h3>{creature.name}</h3>
        if @missing > 0 {
          <span class="badge warning end">
            "Wants {@missing.with_noun("more home", "more homes")}"
          </span>
        } else {
          <span class="badge success end">"Happy"</span>
        }
      </div>
      <p class="muted">{zone_text(design.need_of(creature), creature.dry_hours)}</p>
      <Strip cells={habitats.map(it => it.suits(design, creature))}/>
      <p class="where">{words.spot_ranges(@homes)}</p>
    </div>
  </li>
}

table zone_text(needs: Int, bears: Int) -> Text {
  0 | 0 => "Must always be wet"
  0 | _ => "Needs no dry hours, and can bear {bears}"
  _ | _ => "Needs {needs.with_noun("dry hour", "dry hours")}, and can bear {bears}"
}

view Strip(cells: [Bool]) {
  <div class="strip" aria-hidden="true">
    for i, is_filled in cells key i { <i class.filled={is_filled}></i> }
  </div>
}

// A row of the table. Its hours are the least and the most of any of its spots.
data PlaceRow {
  spots: Text,
  stretches: Text,
  wet_hours: Int,
  most_wet_hours: Int,
  dry_spell: Int,
  most_dry_spell: Int,
  residents: Text,
}

PlaceRow is fields.Fields

fn place_row(design: Design, place: [Habitat], is_hollow: Bool) -> PlaceRow {
  spots = place.map(it => it.spot)
  stretches = Set.of(spots.filter_map(spot => design.stretch_of(spot))).into_list()
  wet_hours = place.map(it => it.wet_hours()).sorted()
  dry_spells = place.map(it => it.dry_spell).sorted()
  PlaceRow {
    spots: words.spot_ranges(spots),
    stretches: stretches.map(words.stretch_letter).join(", "),
    wet_hours: wet_hours[0],
    most_wet_hours: wet_hours[place.size - 1],
    dry_spell: dry_spells[0],
    most_dry_spell: dry_spells[place.size - 1],
    residents: if is_hollow {
      hollow_residents(design, place)
    } else {
      names_of(place[0].residents(design))
    },
  }
}

// Gives a line to each creature that lives anywhere in the hollow.
fn hollow_residents(design: Design, hollow: [Habitat]) -> Text {
  var lines = List<Text>()
  for creature in design.creatures.sorted_by(it => it.dry_hours) {
    homes = habitat.homes_of(hollow, design, creature)
    if not homes.is_empty() { lines.push("{creature.name} on {words.spot_numbers(homes)}") }
  }

  if lines.is_empty() { "Nobody" } else { lines.join("\n") }
}

fn names_of(creatures: [Creature]) -> Text {
  if creatures.is_empty() { "Nobody" } else { creatures.map(it => Text(it.name)).join(", ") }
}

fn dry_spell_text(hours: Int) -> Text {
  match hours {
    0 => "Never dry"
    water.hours_in_day => "Always dry"
    else => words.hours(hours)
  }
}

fn hour_range(least: Int, most: Int) -> Text? {
  if least == most { none } else { "{least} to {most} hours" }
}

view Places(label: Str, design: Design, places: [List<Habitat>], are_hollows: Bool = false) {
  live rows = places.map(place => place_row(design, place, are_hollows))
  live columns = [
    column("spots", "Where", width: 120, has_data: false),
    column("stretches", "Stretch", width: 104, cell_class: "wrap"),
    column("wet_hours", "Wet for", width: 136),
    column("dry_spell", "Longest dry", width: 136),
    column("residents", "Who lives here", sortable: false, cell_class: "wrap"),
  ]
  live table = data_table.table(@rows, row => row.spots, @columns, is_paged: false)

  <data_table.Table
    table={@table}
    label={label}
    style.max-height="32rem"
    empty="There are no hollows yet. Build a wall to make one."
  >
    view cell(row, field) {
      match field {
        "spots" => "{row.spots}"
        "wet_hours" => "{hour_range(row.wet_hours, row.most_wet_hours) else words.hours(row.wet_hours)}"
        "dry_spell" => "{hour_range(row.dry_spell, row.most_dry_spell) else dry_spell_text(row.dry_spell)}"
        "residents" => <span class="lines">{row.residents}</span>
        else => "{@table.cell_text(row, field)}"
      }
    }
  </data_table.Table>
}

// All about the spot that someone has pressed in the picture.
pub view SpotCard(board: Board, home: Habitat, hour: Hour, on.close) {
  live surface =
    water.flood(board.heights(), board.design.tides, board.design.weather.sink_rate, hour)
  live depth = @surface[home.spot] - water.in_quarters(home.height)
  live too_wet = board.design.creatures.filter(it => home.is_too_wet(board.design, it))
  live too_dry = board.design.creatures.filter(it => home.is_too_dry(it))

  <div class="spot-card">
    <div class="row">
      <h3>"Spot {home.spot + 1}, height {home.height}"</h3>
      <button class="ghost icon small end" aria-label="Close" on.click={on.close()}>
        <Icon name={icons.x}/>
      </button>
    </div>
    <p>
      "At {words.clock_time(hour)}: "
      <b>
        if @depth > 0 { "{words.depth(@depth)} deep" } else { "Dry" }
      </b>
    </p>
    <p>"Wet each day: " <b>{words.hours(home.wet_hours())}</b></p>
    <Strip cells={home.wet_by_hour}/>
    <p>"Longest dry spell: " <b>{dry_spell_text(home.dry_spell)}</b></p>
    <p>"Home to: " <b>{names_of(home.residents(board.design))}</b></p>
    if not @too_wet.is_empty() { <p>"Too wet for: " <b>{names_of(@too_wet)}</b></p> }
    if not @too_dry.is_empty() { <p>"Too dry for: " <b>{names_of(@too_dry)}</b></p> }
  </div>
}
