import icons { Icon }
import widgets/tabs
import widgets/toasts
import widgets/tooltips
import ./views/briefing { Briefing, LevelTabs }
import ./views/controls { Controls }
import ./views/dock { Dock }
import ./views/ledger { AnchorTable, RopeTable, Supply }
import ./views/stage { Stage }

view Page() {
  <div class="app dark">
    <header>
      <h1><Icon name={icons.mountain_snow}/>"A Web Between Peaks"</h1>
      <LevelTabs/>
    </header>
    <main>
      <tabs.Panel id="levels" class="level">
        <div class="play">
          <Stage/>
          <Dock/>
          <Controls/>
        </div>
        <aside>
          <Briefing/>
          <Supply/>
          <RopeTable/>
          <AnchorTable/>
        </aside>
      </tabs.Panel>
    </main>
    <toasts.ToastList/>
    <tooltips.Tooltips/>
  </div>
}
