// The rigger's figures: the supply, each rope that's been cut from it, and each anchor's load.
import fields
import icons
import extra/data_table { column }
import ../game
import ../rules/report
import ../rules/web
import ../walk
import ./icon_button { IconButton }

data RopeRow { index: Size, name: Text, feet: Int, pull: Text }
RopeRow is fields.Fields

data AnchorRow { index: Size, name: Text, load: Int, limit: Int }
AnchorRow is fields.Fields

pub view Supply() {
  <div class="supply">
    <p>
      <span><b>"{game.plan.used()} ft"</b>" cut"</span>
      " + "
      <span><b>"{game.plan.left} ft"</b>" left"</span>
      " = "
      <span><b>"{game.plan.supply} ft"</b>" supply"</span>
    </p>
    <div class="bar">
      <div style.width="{100.0 * F64(game.plan.used()) / F64(game.plan.supply)}%"></div>
    </div>
  </div>
}

fn rope_row(index: Size) -> RopeRow {
  (rope, pull) = (game.plan.ropes[index], walk.shown.pull_on(index))
  figure = if pull == 0.0 { "slack" } else { report.pounds(web.whole_pounds(pull)) }
  RopeRow { index, name: rope.label(), feet: rope.feet, pull: figure }
}

pub view RopeTable() {
  live columns = [
    column("name", "Rope", sortable: false),
    column("feet", "Length", sortable: false),
    column("pull", "Pull", sortable: false, numeric: true),
    data_table.actions_column("Remove"),
  ]
  live rows = List.filled_by(game.plan.ropes.size, index => rope_row(index))
  live table =
    data_table.table(@rows, row => row.name, @columns, query: data_table.Query { page_size: 200 })

  <data_table.Table
    table={@table}
    label="Ropes"
    empty="No rope is cut yet."
    cards={false}
    id="ropes"
  >
    view cell(row, field) {
      match field {
        "name" => <b>{row.name}</b>
        "feet" => <LengthStepper row={row}/>
        "pull" => "{row.pull}"
        else => <IconButton
          icon={icons.x}
          label="Remove {row.name}"
          on.click={game.remove(row.index)}
        />
      }
    }
  </data_table.Table>
  <div class="legend" aria-hidden="true">
    <span>"slack"</span>
    <div><span>"1 lb"</span><span>"200"</span><span>"400+"</span></div>
  </div>
}

view LengthStepper(row: RopeRow) {
  <div class="stepper">
    <IconButton
      icon={icons.minus}
      label="Shorten {row.name}"
      on.click={game.lengthen(row.index, -1)}
    />
    <span>"{row.feet} ft"</span>
    <IconButton
      icon={icons.plus}
      label="Lengthen {row.name}"
      on.click={game.lengthen(row.index, 1)}
    />
  </div>
}

fn anchor_row(index: Size) -> AnchorRow {
  name = report.anchor_name(index)
  AnchorRow { index, name, load: walk.shown.loads[index], limit: game.level.anchors[index].limit }
}

pub view AnchorTable() {
  live columns = [
    column("name", "Anchor", sortable: false),
    column("load", "Load", sortable: false, numeric: true),
    column("worst", "Worst", sortable: false, numeric: true, has_data: false),
    column("limit", "Holds", sortable: false, numeric: true),
  ]
  live rows = List.filled_by(game.level.anchors.size, index => anchor_row(index))
  live table = data_table.table(@rows, row => row.name, @columns)

  <data_table.Table table={@table} label="Anchors" cards={false} id="anchors">
    view cell(row, field) {
      match field {
        "name" => <b>{row.name}</b>
        "load" => <Pounds load={row.load} limit={row.limit}/>
        "worst" => <WorstLoad row={row}/>
        else => "{report.pounds(row.limit)}"
      }
    }
  </data_table.Table>
}

view Pounds(load: Int, limit: Int) {
  <span class.danger={load > limit}>{report.pounds(load)}</span>
}

view WorstLoad(row: AnchorRow) {
  if walk.worsts.get(row.index) is some(worst) {
    <button
      type="button"
      class="link"
      aria-label="Try her weight at {row.name}'s worst, {report.pounds(worst.load)}"
      on.click={walk.try_weight_at(worst.step)}
    >
      <Pounds load={worst.load} limit={row.limit}/>
    </button>
  } else {
    "–"
  }
}
