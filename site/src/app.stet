import ./counsel { Counsel }
import ./desk { Desk }
import ./foundry { Foundry }
import ./masthead { Masthead }
import ./press { Press }
import ./type_case { TypeCase }

view Page() {
  <main class="workshop dark">
    <Masthead/>
    <div class="benches">
      <Foundry/>
      <Desk/>
    </div>
    <div class="benches lower">
      <TypeCase/>
      <div class="aside">
        <Press/>
        <Counsel/>
      </div>
    </div>
  </main>
}
