import ./board { Board }
import ./deal

view Page() {
  <main class="game dark">
    <div class="stage"><Board shown={deal.deal(:rush, 1)}/></div>
  </main>
}
