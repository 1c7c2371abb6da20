import ./rules/chase { Chase }
import ./views/lawn { Lawn }
import ./views/scenery { Scenery }

view Page() {
  <div class="page light">
    <header><h1>"Four Ways to Chase"</h1></header>
    <main>
      <div class="stage"><Scenery place={:green}/><Lawn chase={Chase(:green, 0)}/></div>
    </main>
  </div>
}
