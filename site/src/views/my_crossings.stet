// Adding, choosing and deleting the player's own crossings.
import icons { Icon }
import page
import widgets/dialog
import widgets/menus
import ../game
import ../rules/custom { Custom }
import ../shelf
import ./icon_button { IconButton }
import ./sharing { CopyLink }

fn add_crossing() {
  id = page.uuid()
  shelf.add(id, Custom("My crossing {shelf.entries.size + 1}"))
  game.open(id)
}

pub view MyCrossings() {
  <div class="my-crossings">
    <menus.Menu class="ghost" popup_class="shelf" disabled={shelf.is_loading}>
      view label() { "My crossings"<Icon name={icons.chevron_down}/> }
      for entry in shelf.entries {
        <menus.RadioItem checked={entry.id == game.open_id} on.click={game.open(entry.id)}>
          <span>{entry.saved.name}</span>
          if entry.saved.role != :setter { <small>"from a link"</small> }
        </menus.RadioItem>
      }
      if shelf.unreadable_count > 0 {
        <p>"{shelf.unreadable_count.with_noun("crossing", "crossings")} couldn't be read."</p>
      } else if shelf.entries.is_empty() {
        <p>"There are none yet."</p>
      }
    </menus.Menu>
    <button class="ghost" disabled={shelf.is_loading} on.click={add_crossing()}>
      <Icon name={icons.plus}/>"New crossing"
    </button>
  </div>
}

action delete_crossing() {
  skip if running

  id = copy game.open_id
  agrees = await dialog.confirm(
    "Delete “{game.level.name}”?",
    detail: "Its rig and best go with it, and Undo won't bring them back.",
    accept: "Delete it",
    decline: "Keep it",
    is_destructive: true,
  )
  if not agrees { return }
  shelf.remove(id)
  if game.open_id == id { game.open_level(0) }
}

pub view CrossingTools() {
  <div class="crossing-tools">
    if game.own?.role == :setter {
      <div class="segmented" role="group" aria-label="Rig or edit">
        <button aria-pressed={not game.is_editing} on.click={game.set_editing(false)}>"Rig"</button>
        <button aria-pressed={game.is_editing} on.click={game.set_editing(true)}>"Edit"</button>
      </div>
    }
    <CopyLink/>
    <IconButton icon={icons.trash_2} label="Delete this crossing" on.click={delete_crossing()}/>
  </div>
}
