import widgets/toasts
import ./views/cutaway { Cutaway }

view Page() {
  <div class="dark page">
    <main>
      <Cutaway/>
    </main>
    <toasts.ToastList/>
  </div>
}
