import ./controls { Controls }
import ./picture { Picture }
import ./tally { Tally }

view Page() {
  <main class="dark">
    <div class="salon">
      <header>
        <h1>"Just Evening It Up"</h1>
        <p>"Two rivals, one head. Every cut is perfectly level, until the head moves."</p>
      </header>
      <Picture/>
      <Controls/>
      <Tally/>
    </div>
  </main>
}
