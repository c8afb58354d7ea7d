import ./desk { Desk }
import ./foundry { Foundry }
import ./masthead { Masthead }

view Page() {
  <main class="workshop dark">
    <Masthead/>
    <div class="benches">
      <Foundry/>
      <Desk/>
    </div>
  </main>
}
