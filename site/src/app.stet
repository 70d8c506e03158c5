import ./stage { Stage }

view Page() {
  <main class="dark">
    <Stage/>
    <div class="panel"><h1>"One Look at the Maze"</h1></div>
  </main>
}
