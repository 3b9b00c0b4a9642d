import widgets/dialog
import widgets/tabs
import widgets/toasts
import widgets/tooltips
import ./state/board
import ./state/keys
import ./state/player
import ./views/inspector { Inspector }
import ./views/map { NetworkMap }
import ./views/margin_table { MarginTable }
import ./views/masthead { Masthead }
import ./views/method_tabs { MethodTabs }
import ./views/toolbar { Toolbar }
import ./views/transport { Transport }
import ./views/workings { Workings }

view Page() {
  <div class="app" on.keydown={keys.press(event)}>
    <Masthead/>
    <main class="stage">
      <div class="sea"><Toolbar/><NetworkMap/></div>
      <Transport/>
      <Inspector/>
    </main>
    <aside class="sidebar">
      <MethodTabs/>
      <tabs.Panel id="methods" class="workings">
        if player.is_finished and not board.offered.is_empty() {
          <MarginTable/>
        } else {
          <Workings/>
        }
      </tabs.Panel>
    </aside>
    <dialog.ConfirmDialog/>
    <toasts.ToastList/>
    <tooltips.Tooltips/>
  </div>
}
