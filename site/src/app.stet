import ./chart { Chart }
import ./play
import ./scores { Scores }
import ./stage { Stage }

view Page() {
  <main class="dark" on.keydown.escape={play.let_go()}>
    <header><h1>"King of the Spinning Egg"</h1></header>
    <Scores/>
    <section class="sky"><Stage/></section>
    <aside><Chart/></aside>
  </main>
}
