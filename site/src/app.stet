import ./stage { Stage }

view Page() {
  <main class="dark">
    <header><h1>"Peanuts for the Crows"</h1></header>
    <section class="yard" aria-label="The game"><Stage/></section>
  </main>
}
