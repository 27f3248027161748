// The Handbook and the two sheets, which open over the page and are printed without it.
import ../desk
import ../mode_sheet { mode_sheet }
import ../plan_sheet { plan_sheet }
import ./handbook { Handbook }
import ./sheet_dialog { SheetDialog }

pub type Document = handbook | mode_sheet | plan_sheet

var opened: Document? = none

pub fn open(document: Document) { @opened = document }

fn close() { @opened = none }

// The print rule in style.css needs this to be drawn directly inside the page.
pub view OpenDocument() {
  document = @opened else return

  match document {
    :handbook => <Handbook on.close={close()}/>
    :mode_sheet => {
      <SheetDialog
        sheet={mode_sheet(desk.mission, desk.draft)}
        label="Mode sheet"
        on.close={close()}
      />
    }
    :plan_sheet => {
      <SheetDialog
        sheet={plan_sheet(desk.mission, desk.plan)}
        label="Plan sheet"
        on.close={close()}
      />
    }
  }
}
