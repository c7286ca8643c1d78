// The page: the garden, the tray under it, and a panel beside them.
import widgets/dialog
import widgets/toasts
import widgets/tooltips
import ./ui/commands { Toolbar }
import ./ui/inspector { Inspector }
import ./ui/leaflets
import ./ui/orders { Orders }
import ./ui/stage { Stage }
import ./ui/tray { Tray }
import ./ui/wishes { Wishes }

view Page() {
  <main class="dark" on.keydown={commands.press(event)}>
    <Stage/>
    <Toolbar/>
    <Tray/>
    <aside>
      <header>
        <h1>"The Griffin’s Two Appetites"</h1>
        <p>
          "The eagle half needs "
          <b class="seed">"seed"</b>
          ", and the lion half "
          <b class="meat">"meat"</b>
          ". Tap the garden to set down a dish."
        </p>
      </header>
      <Wishes/>
      <Orders/>
      <Inspector/>
    </aside>
    <dialog.ConfirmDialog/>
    <toasts.ToastList class.over-entries={leaflets.shows_entries}/>
    <tooltips.Tooltips/>
  </main>
}
