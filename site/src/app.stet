import icons { Icon }
import widgets/dialog
import widgets/toasts
import widgets/tooltips
import ./state/board
import ./state/keys
import ./state/sharing
import ./views/inspector { Inspector }
import ./views/map { NetworkMap }
import ./views/masthead { Masthead }
import ./views/method_tabs { MethodTabs }
import ./views/side_panel { SidePanel }
import ./views/toolbar { Toolbar }
import ./views/transport { Transport }

view Page() {
  <div class="app" on.keydown={keys.press(event)}>
    <Masthead/>
    <main class="stage">
      <div class="sea"><Toolbar/><NetworkMap/></div>
      <Transport/>
      <Inspector/>
    </main>
    <aside class="sidebar">
      <MethodTabs/>
      <button
        class="small copy-working"
        disabled={board.offered.is_empty()}
        on.click={sharing.copy_working()}
      >
        <Icon name={icons.clipboard_copy}/>"Copy the working"
      </button>
      <SidePanel/>
    </aside>
    <dialog.ConfirmDialog/>
    <toasts.ToastList/>
    <tooltips.Tooltips/>
  </div>
}
