import widgets/toasts
import ./views/caption { Caption }
import ./views/cutaway { Cutaway }
import ./views/look_ahead { LookAhead }
import ./views/outlook { Outlook }
import ./views/verdict { Verdict }

view Page() {
  <div class="dark page">
    <main>
      <div class="stage">
        <Cutaway/>
        <Caption/>
        <LookAhead/>
      </div>
      <aside class="console">
        <Verdict/>
        <Outlook/>
      </aside>
    </main>
    <toasts.ToastList/>
  </div>
}
