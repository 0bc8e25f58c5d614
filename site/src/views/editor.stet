// The fields that set a crossing of the player's own.
import browser
import fields
import icons
import extra/data_table { column }
import ../game
import ../keys
import ../rules/edits { Part }
import ../rules/layout { Crag, Layout, Place, at }
import ../rules/report { anchor_name }
import ./icon_button { IconButton }

pub view Editor(name: Str, layout: Layout) {
  <div class="editor" tabindex="-1">
    <div class="settings">
      <label>
        "Name"
        <input value={name} on.change={game.rename(value)} on.keydown={press_key(event, name)}/>
      </label>
      <label>
        "Supply, ft"
        <NumberField number={layout.supply} on.change={game.apply(:supply(value))}/>
      </label>
      <label>
        "Wind, mph →"
        <NumberField number={layout.wind_mph} on.change={game.apply(:wind(value))}/>
      </label>
    </div>
    <AddForm/>
    <Anchors layout={layout}/>
    if not layout.rocks.is_empty() { <Rocks layout={layout}/> }
    <Flags layout={layout}/>
  </div>
}

// A field is half typed if it doesn't hold what was last entered. 0400 is as good as 400.
fn press_key(event: KeyEvent, entered: Str) {
  field = browser.event_of(event.handle)?.target?.as<HTMLInputElement>() else return
  is_entered = field.value == entered or field.value_as_number == entered.to_float()
  keys.press_in_field(event, not is_entered, () => retype(field, entered))
}

// If its value were just set, the browser would take the old typing to be still under way.
fn retype(field: HTMLInputElement, text: Str) {
  field.select()
  _ = document.exec_command(:insert_text, text)
}

// An anchor, a rock or a flag. `index` is its place in the layout's list of those.
data Row { index: Size, name: Text, part: Part = :seat(:start), x: Int, y: Int }
Row is fields.Fields { skip part }

fn row_at(place: Place, index: Size, name: Str, part: Part) -> Row {
  Row { index, name, part, x: place.x, y: place.y }
}

view Anchors(layout: Layout) {
  live rows = List.filled_by(layout.anchors.size, index => {
    seat = layout.anchors[index].seat
    row_at(layout.place_of(seat), index, anchor_name(index), :seat(seat))
  })

  <PlaceTable
    kind="Anchor"
    last_column={column("limit", "Holds, lb", sortable: false, has_data: false)}
    rows={@rows}
  >
    view last_cell(row) {
      anchor = layout.anchors.get(row.index) else return
      <NumberField
        label="{row.name} holds"
        number={anchor.limit}
        on.change={game.apply(:limit(row.index, value))}
      />
    }
  </PlaceTable>
}

view Rocks(layout: Layout) {
  live rows = List.filled_by(layout.rocks.size, index => {
    rock = layout.rocks[index]
    shape = if rock.shape == :spire { "Spire" } else { "Horn" }
    row_at(rock.tip, index, "{shape} {index + 1}", :seat(:rock(index)))
  })

  <PlaceTable kind="Rock" last_column={data_table.actions_column("Anchor and remove")} rows={@rows}>
    view last_cell(row) {
      anchor = layout.anchor_on(row.index)
      <button
        class="small anchor-switch"
        aria-label="Anchor on {row.name}"
        aria-pressed={anchor is not none}
        data-tip={if anchor is none { "Add an anchor" } else { "Remove its anchor" }}
        on.click={game.apply(
          if anchor is none { :add_anchor(row.index) } else { :remove_anchor(row.index) }
        )}
      >
        <icons.Icon name={icons.anchor}/>
        if anchor is some(index) { {anchor_name(index)} } else { "+" }
      </button>
      <IconButton
        icon={icons.x}
        label="Remove {row.name}"
        on.click={game.apply(:remove_rock(row.index))}
      />
    }
  </PlaceTable>
}

view Flags(layout: Layout) {
  live order = layout.flag_order()
  live rows = List.filled_by(@order.size, rank => {
    index = @order[rank]
    row_at(layout.flags[index], index, "Flag {rank + 1}", :flag(index))
  })

  <PlaceTable kind="Flag" last_column={data_table.actions_column("Remove")} rows={@rows}>
    view last_cell(row) {
      <IconButton
        icon={icons.x}
        label="Remove {row.name}"
        on.click={game.apply(:remove_flag(row.index))}
      />
    }
  </PlaceTable>
}

view PlaceTable(kind: Str, rows: List<Row>, last_column: data_table.Column, last_cell: view(Row)) {
  live columns = [
    column("name", kind, sortable: false),
    column("x", "Across", sortable: false),
    column("y", "Down", sortable: false),
    last_column,
  ]
  live table = data_table.table(rows, row => "{row.index}", @columns)

  <data_table.Table table={@table} label="{kind}s" cards={false} class="places">
    view cell(row, field) {
      match field {
        "name" => <b>{row.name}</b>
        "x" => <NumberField
          label="{row.name} across"
          number={row.x}
          on.change={game.apply(:move(row.part, at(value, row.y)))}
        />
        "y" => <NumberField
          label="{row.name} down"
          number={row.y}
          on.change={game.apply(:move(row.part, at(row.x, value)))}
        />
        else => last_cell(row)
      }
    }
  </data_table.Table>
}

view NumberField(label: Str? = none, number: Int, on.change: Int) {
  <input
    type="number"
    aria-label={label}
    value={number}
    on.change={on.change(value)}
    on.keydown={press_key(event, "{number}")}
  />
}

type Addition = flag | spire | horn

view AddForm() {
  var addition = Addition.flag
  var entered = at(50, 35)
  var across: Int? = @entered.x
  var down: Int? = @entered.y
  live is_half_typed = @across != @entered.x or @down != @entered.y

  fn drop_typing() {
    @across = @entered.x
    @down = @entered.y
  }

  fn add() {
    place = at(@across else return, @down else return)
    @entered = place
    game.apply(match @addition {
      :flag => :add_flag(place)
      :spire => :add_rock(Crag { shape: :spire, tip: place })
      :horn => :add_rock(Crag { shape: :horn, tip: place })
    })
  }

  <form
    on.submit={add()}
    on.keydown={keys.press_in_field(event, @is_half_typed, () => drop_typing())}
  >
    <label>
      "New"
      <select value={edit @addition}>
        for choice in Addition.all { <option value={choice.name}>{choice.name}</option> }
      </select>
    </label>
    <label>"Across" <input type="number" required value={edit @across}/></label>
    <label>"Down" <input type="number" required value={edit @down}/></label>
    <button>"Add"</button>
  </form>
}
