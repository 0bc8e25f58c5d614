import icons { Icon }
import widgets/toasts
import widgets/tooltips
import ./views/controls { Controls }
import ./views/dock { Dock }
import ./views/ledger { AnchorTable, RopeTable, Supply }
import ./views/stage { Stage }

view Page() {
  <div class="app dark">
    <header>
      <h1><Icon name={icons.mountain_snow}/>"A Web Between Peaks"</h1>
    </header>
    <main class="level">
      <div class="play">
        <Stage/>
        <Dock/>
        <Controls/>
      </div>
      <aside>
        <Supply/>
        <RopeTable/>
        <AnchorTable/>
      </aside>
    </main>
    <toasts.ToastList/>
    <tooltips.Tooltips/>
  </div>
}
