import widgets/tooltips
import ./views/board { Board }
import ./views/bulletin { Bulletin }
import ./views/census { Census }
import ./views/comparison { Comparison }
import ./views/hold_menu { HoldMenu }
import ./views/masthead { Masthead }
import ./views/transport { Transport }

view Page() {
  <div class="app">
    <Masthead/>
    <main class="replay">
      <div class="controls"><Transport/><Bulletin/><HoldMenu/></div>
      <Board/>
      <aside class="side"><Comparison/><Census/></aside>
    </main>
    <tooltips.Tooltips/>
  </div>
}
