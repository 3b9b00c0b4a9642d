import icons { Icon }
import widgets/dialog
import widgets/tabs
import widgets/toasts
import widgets/tooltips
import ./state/board
import ./state/keys
import ./state/player
import ./state/sharing
import ./views/inspector { Inspector }
import ./views/map { NetworkMap }
import ./views/masthead { Masthead }
import ./views/method_tabs { MethodTabs }
import ./views/range_table { RangeTable }
import ./views/toolbar { Toolbar }
import ./views/transport { Transport }
import ./views/workings { Workings }

view Page() {
  <div class="app" on.keydown={keys.press(event)}>
    <Masthead/>
    <main class="stage">
      <div class="sea"><Toolbar/><NetworkMap/></div>
      <Transport/>
      <Inspector/>
    </main>
    <aside class="sidebar">
      <MethodTabs/>
      <button
        class="small copy-working"
        disabled={board.offered.is_empty()}
        on.click={sharing.copy_working()}
      >
        <Icon name={icons.clipboard_copy}/>"Copy the working"
      </button>
      <tabs.Panel id="methods" class="workings">
        if player.is_finished and not board.offered.is_empty() {
          <RangeTable/>
        } else {
          <Workings/>
        }
      </tabs.Panel>
    </aside>
    <dialog.ConfirmDialog/>
    <toasts.ToastList/>
    <tooltips.Tooltips/>
  </div>
}
