import ./stage { Stage }

view Page() {
  <main class="dark">
    <header><h1>"King of the Spinning Egg"</h1></header>
    <section class="sky"><Stage/></section>
  </main>
}
