import widgets/dialog
import widgets/shortcuts
import widgets/tabs
import widgets/toasts

import ./commands
import ./deciding
import ./desk
import ./rules/replay { Replay }
import ./views/board { Board }
import ./views/bulletin { Bulletin }
import ./views/census { Census }
import ./views/comparison { Comparison }
import ./views/double_click { DoubleClickGuard }
import ./views/help { Help }
import ./views/hold_buttons
import ./views/hold_menu { HoldMenu }
import ./views/legend { Legend }
import ./views/masthead { Masthead }
import ./views/tips { Tips }
import ./views/transport { Transport }
import ./views/week_review { WeekReview }

// Decisions are only forgotten by pressing Held, or once the user has agreed.
claim never uses Replay.take_back except [hold_buttons.toggle]
claim never uses Replay.forget except [deciding.forget]
claim before deciding.forget { dialog.confirm returned true }
claim never uses Replay.overrule except [deciding.overrule]
claim before deciding.overrule { dialog.confirm returned true }

view Page() {
  var listener = shortcuts.Listener()

  fn hear(key: KeyEvent) {
    if desk.screen != :replay { return }
    if @listener.press(key, commands.all) is some(shortcut) { commands.run(shortcut) }
  }

  <div class="app" on.keydown={hear(event)}>
    <Masthead/>
    <tabs.Panel id="screens" class="screen">
      match desk.screen {
        :replay => <ReplayScreen/>
        :verdicts => <WeekReview/>
      }
    </tabs.Panel>
    if commands.shows_help { <Help/> }
    <dialog.ConfirmDialog/>
    <toasts.ToastList/>
    <Tips/>
    <DoubleClickGuard/>
  </div>
}

view ReplayScreen() {
  <main class="replay">
    <div class="controls"><Transport/><Bulletin/><HoldMenu/></div>
    <Board/>
    <Legend on.help={commands.run(:help)}/>
    <aside class="side"><Comparison/><Census/></aside>
  </main>
}
