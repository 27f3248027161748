// A sheet, as a page to read, print or download.
import browser
import icons { Icon }
import widgets/dialog
import ../sheet { Section, Sheet }
import ./figures { Figures }

pub view SheetDialog(sheet: Sheet, label: Str, on.close) {
  fn download() { Files.download(File([sheet.text()], sheet.file_name)) }

  <dialog.Dialog class="light sheet" aria-label={label} on.close={on.close()}>
    <header>
      <h2>{sheet.title}</h2>
      <div class="tools">
        <button on.click={download()}><Icon name={icons.download}/>"Download"</button>
        <button on.click={Window.print()}><Icon name={icons.printer}/>"Print"</button>
        <button class="ghost" on.click={on.close()}>"Close"</button>
      </div>
    </header>
    <div class="finding" class.failing={sheet.is_failing}>
      <p><b>{sheet.verdict}</b></p>
      for fault in sheet.faults { <p>{fault}</p> }
    </div>
    <div class="sections">
      for section in sheet.sections {
        <section>
          <h3>{section.title}</h3>
          <Contents section={section}/>
          for subsection in section.subsections {
            <section class="subsection">
              <h4>{subsection.title}</h4>
              <Contents section={subsection}/>
            </section>
          }
        </section>
      }
    </div>
  </dialog.Dialog>
}

view Contents(section: Section) {
  for i, line in section.lines key i {
    match line {
      :plain(words) => <p class="line">{words}</p>
      :warning(words) => <p class="line mark"><Icon name={icons.triangle_alert}/><b>{words}</b></p>
    }
  }
  <Figures section={section}/>
}
