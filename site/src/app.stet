import ./stage { Stage }

view Page() {
  <main class="dark">
    <h1>"A Web Between Peaks"</h1>
    <Stage/>
  </main>
}
