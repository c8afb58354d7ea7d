import ./desk { Desk }

view Page() {
  <main class="workshop dark">
    <h1>"Enough Type for the Page"</h1>
    <Desk/>
  </main>
}
