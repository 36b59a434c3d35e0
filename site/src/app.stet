import ./chart { Chart }
import ./commentary { Advice, Key, PastPushes }
import ./gauge { Gauge }
import ./play
import ./scores { Scores }
import ./stage { Stage }

view Page() {
  <main class="dark" on.keydown.escape={play.let_go()}>
    <header><h1>"King of the Spinning Egg"</h1></header>
    <Scores/>
    <section class="sky"><Stage/></section>
    <Gauge/>
    <aside>
      <Advice/>
      <Chart/>
      <Key/>
      <PastPushes/>
    </aside>
  </main>
}
