import widgets/tooltips
import ./views/board { Board }
import ./views/masthead { Masthead }
import ./views/transport { Transport }

view Page() {
  <div class="app">
    <Masthead/>
    <main class="replay">
      <div class="controls"><Transport/></div>
      <Board/>
    </main>
    <tooltips.Tooltips/>
  </div>
}
