import icons { Icon }
import widgets/dialog
import widgets/tabs
import widgets/toasts
import widgets/tooltips
import ./game
import ./keys
import ./shelf
import ./sound
import ./views/briefing { Briefing, LevelTabs }
import ./views/controls { Controls }
import ./views/dock { Dock }
import ./views/editor { Editor }
import ./views/help { Help }
import ./views/icon_button { IconButton }
import ./views/ledger { AnchorTable, RopeTable, Supply }
import ./views/my_crossings { CrossingTools, MyCrossings }
import ./views/stage { Stage }
import ./views/tie_form { TieForm }

// The hint's rig never takes the place of the player's own unless they've agreed to it.
claim before game.replace_ropes(ropes) {
  ropes.is_empty()
    or game.plan.ropes.is_empty()
    or game.plan.ropes == ropes
    or dialog.confirm returned true
}

// Nor is one of their crossings deleted.
claim before shelf.remove(_) { dialog.confirm returned true }

view Page() {
  <div class="app dark" on.keydown={keys.press(event)}>
    <header>
      <h1><Icon name={icons.mountain_snow}/>"A Web Between Peaks"</h1>
      <LevelTabs/>
      <MyCrossings/>
      <div class="extras"><SoundSwitch/><Help/></div>
    </header>
    <main>
      <tabs.Panel id="levels" class="level">
        <div class="play">
          <Stage/>
          <Dock/>
          <Controls/>
        </div>
        <aside>
          <Briefing/>
          if game.own is not none { <CrossingTools/> }
          <Supply/>
          if game.is_editing and game.own is some(custom) {
            <Editor name={custom.name} layout={custom.layout}/>
          } else {
            <RopeTable/>
            <AnchorTable/>
            <TieForm/>
          }
        </aside>
      </tabs.Panel>
    </main>
    <dialog.ConfirmDialog/>
    <toasts.ToastList/>
    <tooltips.Tooltips/>
  </div>
}

view SoundSwitch() {
  <IconButton
    icon={if sound.is_on { icons.volume_2 } else { icons.volume_x }}
    label={if sound.is_on { "Turn sound off" } else { "Turn sound on" }}
    on.click={sound.toggle()}
  />
}
