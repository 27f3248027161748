import widgets/toasts
import widgets/tooltips
import ./views/caption { Caption }
import ./views/side_panel { SidePanel }
import ./views/cutaway { Cutaway }
import ./views/look_ahead { LookAhead }
import ./views/masthead { Masthead }

view Page() {
  <div class="dark page">
    <Masthead/>
    <main>
      <div class="stage">
        <Cutaway/>
        <Caption/>
        <LookAhead/>
      </div>
      <SidePanel/>
    </main>
    <toasts.ToastList/>
    <tooltips.Tooltips/>
  </div>
}
