// Choosing a level, and what the player is told about it.
import icons { Icon }
import widgets/dialog
import widgets/tabs
import ../game
import ../progress
import ../rules/levels
import ../rules/web

const level_indexes: List<Size?> = List.filled_by(levels.all.size, index => some(index))

pub view LevelTabs() {
  <tabs.Tabs
    id="levels"
    class="levels"
    aria-label="Crossings"
    items={level_indexes}
    selected={game.level_index}
    on.select={game.open_level(value else return)}
  >
    view label(tab) {
      index = tab else return
      "{index + 1}"
      if progress.has_star(levels.all[index]) {
        <Icon name={icons.star} class="starred"/><span class="sr-only">"starred"</span>
      } else if progress.best_on(levels.all[index]) is not none {
        <Icon name={icons.check} class="crossed"/><span class="sr-only">"crossed"</span>
      }
    }
  </tabs.Tabs>
}

pub view Briefing() {
  var shows_hint = false
  live has_hint = game.level.par is not none

  task close_hint {
    restart on game.open_id, @has_hint

    @shows_hint = false
  }

  <section class="briefing">
    <header>
      <h2>{game.level.name}</h2>
      if @has_hint {
        <button class="ghost small" on.click={@shows_hint = true}>
          <Icon name={icons.lightbulb}/>"Hint"
        </button>
      }
    </header>
    <p>{game.level.brief}</p>
    <p class="facts">
      <span><Icon name={icons.person_standing}/>"{web.walker_pounds.to_fixed(0)} lb"</span>
      <span><Icon name={icons.wind}/>{wind_text(game.level.wind_mph)}</span>
      if game.level.par is some(par) { <span><Icon name={icons.star}/>"{par} ft or less"</span> }
      if game.best is some(feet) {
        <span class="crossed"><Icon name={icons.check}/>"Your best is {feet} ft"</span>
      }
    </p>
    if @shows_hint { <Hint on.close={@shows_hint = false}/> }
  </section>
}

fn wind_text(mph: Int) -> Text { "{mph.abs()} mph {if mph < 0 { "←" } else { "→" }}" }

action show_sample_rig() {
  skip if running

  (id, sample) = (copy game.open_id, copy game.level.sample_rig)
  if not game.plan.ropes.is_empty() and game.plan.ropes != sample {
    detail = "Undo will bring yours back, but only until you leave this level or reload the page."
    agrees = await dialog.confirm(
      "Replace your rig?",
      detail: detail,
      accept: "Replace it",
      decline: "Keep mine",
      is_destructive: true,
    )

    // The crossing may have been edited, deleted or left while they thought it over.
    if not agrees or game.open_id != id or game.level.sample_rig != sample { return }
  }

  game.replace_ropes(sample)
}

view Hint(on.close) {
  <dialog.Dialog aria-label="A hint" on.close={on.close()}>
    <h2>{game.level.name}</h2>
    <p>{game.level.hint}</p>
    <footer>
      <button
        on.click={
          on.close()
          show_sample_rig()
        }
      >
        "Show me a rig that works"
      </button>
      <button class="primary" autofocus on.click={on.close()}>"Let me try"</button>
    </footer>
  </dialog.Dialog>
}
