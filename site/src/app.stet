import widgets/toasts
import ./views/caption { Caption }
import ./views/cutaway { Cutaway }
import ./views/verdict { Verdict }

view Page() {
  <div class="dark page">
    <main>
      <div class="stage">
        <Cutaway/>
        <Caption/>
      </div>
      <aside class="console"><Verdict/></aside>
    </main>
    <toasts.ToastList/>
  </div>
}
