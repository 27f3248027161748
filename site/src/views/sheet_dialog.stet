// The mode sheet, as a page to read, print or download.
import browser
import icons { Icon }
import widgets/dialog
import ../desk
import ../sheet { Sheet }
import ./figures { Figures }

pub view SheetDialog(on.close) {
  live sheet = Sheet(desk.mission, desk.draft)

  fn download() {
    Files.download(File([@sheet.text()], "petrel-mode-{desk.year}.txt"))
  }

  <dialog.Dialog class="light sheet" aria-label="Mode sheet" on.close={on.close()}>
    <header>
      <h2>{@sheet.title}</h2>
      <div class="tools">
        <button on.click={download()}><Icon name={icons.download}/>"Download"</button>
        <button on.click={Window.print()}><Icon name={icons.printer}/>"Print"</button>
        <button class="ghost" on.click={on.close()}>"Close"</button>
      </div>
    </header>
    <div class="finding" class.failing={not desk.is_viable}>
      <p><b>{@sheet.verdict}</b></p>
      for fault in @sheet.faults { <p>{fault}</p> }
    </div>
    <div class="sections">
      for section in @sheet.sections {
        <section>
          <h3>{section.title}</h3>
          <Figures section={section}/>
        </section>
      }
    </div>
  </dialog.Dialog>
}
