import widgets/tabs
import widgets/tooltips

import ./desk
import ./views/board { Board }
import ./views/bulletin { Bulletin }
import ./views/census { Census }
import ./views/comparison { Comparison }
import ./views/hold_menu { HoldMenu }
import ./views/masthead { Masthead }
import ./views/transport { Transport }
import ./views/week_review { WeekReview }

view Page() {
  <div class="app">
    <Masthead/>
    <tabs.Panel id="screens" class="screen">
      match desk.screen {
        :replay => <ReplayScreen/>
        :verdicts => <WeekReview/>
      }
    </tabs.Panel>
    <tooltips.Tooltips/>
  </div>
}

view ReplayScreen() {
  <main class="replay">
    <div class="controls"><Transport/><Bulletin/><HoldMenu/></div>
    <Board/>
    <aside class="side"><Comparison/><Census/></aside>
  </main>
}
