import widgets/toasts
import ./views/stage { Stage }

view Page() {
  <main class="dark">
    <h1>"A Web Between Peaks"</h1>
    <Stage/>
    <toasts.ToastList/>
  </main>
}
