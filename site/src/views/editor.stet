// The fields that set a crossing of the player's own.
import fields
import icons
import extra/data_table { column }
import ../game
import ../rules/layout { Crag, Layout, Place, at }
import ../rules/report { anchor_name }
import ./icon_button { IconButton }
import ./typing

pub view Editor(name: Str, layout: Layout) {
  <div class="editor" tabindex="-1">
    <div class="settings">
      <label>
        "Name"
        <input
          value={name}
          data-entered={name}
          on.change={game.rename(value)}
          on.keydown={typing.press_key(event)}
        />
      </label>
      <label>
        "Supply, ft"
        <NumberField number={layout.supply} on.change={game.apply(:supply(value))}/>
      </label>
      <label>
        "Wind, mph →"
        <NumberField number={layout.wind_mph} on.change={game.apply(:wind(value))}/>
      </label>
    </div>
    <AddForm/>
    <Anchors layout={layout}/>
    if not layout.rocks.is_empty() { <Rocks layout={layout}/> }
    <Flags layout={layout}/>
  </div>
}

// An anchor, a rock or a flag. `index` is its place in the layout's list of those.
data Row { index: Size, name: Text, x: Int, y: Int }
Row is fields.Fields

fn row_at(place: Place, index: Size, name: Str) -> Row {
  Row { index, name, x: place.x, y: place.y }
}

fn Row.place(self) -> Place { at(@x, @y) }

view Anchors(layout: Layout) {
  live rows = List.filled_by(layout.anchors.size, index => {
    row_at(layout.place_of(layout.anchors[index].seat), index, anchor_name(index))
  })

  <PlaceTable
    kind="Anchor"
    last_column={column("limit", "Holds, lb", sortable: false, has_data: false)}
    rows={@rows}
    on.move={game.apply(:move(:seat(layout.anchors[value.index].seat), value.place()))}
  >
    view last_cell(row) {
      anchor = layout.anchors.get(row.index) else return
      <NumberField
        label="{row.name} holds"
        number={anchor.limit}
        on.change={game.apply(:limit(row.index, value))}
      />
    }
  </PlaceTable>
}

view Rocks(layout: Layout) {
  live rows = List.filled_by(layout.rocks.size, index => {
    rock = layout.rocks[index]
    shape = if rock.shape == :spire { "Spire" } else { "Horn" }
    row_at(rock.tip, index, "{shape} {index + 1}")
  })

  <PlaceTable
    kind="Rock"
    last_column={data_table.actions_column("Anchor and remove")}
    rows={@rows}
    on.move={game.apply(:move(:seat(:rock(value.index)), value.place()))}
  >
    view last_cell(row) {
      anchor = layout.anchor_on(row.index)
      <button
        class="small anchor-switch"
        aria-label="Anchor on {row.name}"
        aria-pressed={anchor is not none}
        data-tip={if anchor is none { "Add an anchor" } else { "Remove its anchor" }}
        on.click={game.apply(
          if anchor is none { :add_anchor(row.index) } else { :remove_anchor(row.index) }
        )}
      >
        <icons.Icon name={icons.anchor}/>
        if anchor is some(index) { {anchor_name(index)} } else { "+" }
      </button>
      <IconButton
        icon={icons.x}
        label="Remove {row.name}"
        on.click={game.apply(:remove_rock(row.index))}
      />
    }
  </PlaceTable>
}

view Flags(layout: Layout) {
  live order = layout.flag_order()
  live rows = List.filled_by(@order.size, rank => {
    index = @order[rank]
    row_at(layout.flags[index], index, "Flag {rank + 1}")
  })

  <PlaceTable
    kind="Flag"
    last_column={data_table.actions_column("Remove")}
    rows={@rows}
    on.move={game.apply(:move(:flag(value.index), value.place()))}
  >
    view last_cell(row) {
      <IconButton
        icon={icons.x}
        label="Remove {row.name}"
        on.click={game.apply(:remove_flag(row.index))}
      />
    }
  </PlaceTable>
}

// on.move is sent a row with its new place.
view PlaceTable(
  kind: Str,
  rows: List<Row>,
  last_column: data_table.Column,
  last_cell: view(Row),
  on.move: Row,
) {
  live columns = [
    column("name", kind, sortable: false),
    column("x", "Across", sortable: false),
    column("y", "Down", sortable: false),
    last_column,
  ]
  live table = data_table.table(rows, row => "{row.index}", @columns)

  <data_table.Table table={@table} label="{kind}s" cards={false} class="places">
    view cell(row, field) {
      match field {
        "name" => <b>{row.name}</b>
        "x" => <NumberField
          label="{row.name} across"
          number={row.x}
          on.change={on.move(Row { ..row, x: value })}
        />
        "y" => <NumberField
          label="{row.name} down"
          number={row.y}
          on.change={on.move(Row { ..row, y: value })}
        />
        else => last_cell(row)
      }
    }
  </data_table.Table>
}

view NumberField(label: Str? = none, number: Int, on.change: Int) {
  <input
    type="number"
    aria-label={label}
    value={number}
    data-entered="{number}"
    on.change={on.change(value)}
    on.keydown={typing.press_key(event)}
  />
}

type Addition = flag | spire | horn

view AddForm() {
  var addition = Addition.flag
  var entered = at(50, 35)
  var across: Int? = @entered.x
  var down: Int? = @entered.y

  fn add() {
    place = at(@across else return, @down else return)
    @entered = place
    game.apply(match @addition {
      :flag => :add_flag(place)
      :spire => :add_rock(Crag { shape: :spire, tip: place })
      :horn => :add_rock(Crag { shape: :horn, tip: place })
    })
  }

  <form on.submit={add()} on.keydown={typing.press_key(event)}>
    <label>
      "New"
      <select value={edit @addition}>
        for choice in Addition.all { <option value={choice.name}>{choice.name}</option> }
      </select>
    </label>
    <label>
      "Across" <input type="number" required value={edit @across} data-entered="{@entered.x}"/>
    </label>
    <label>
      "Down" <input type="number" required value={edit @down} data-entered="{@entered.y}"/>
    </label>
    <button>"Add"</button>
  </form>
}
