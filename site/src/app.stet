import widgets/dialog
import widgets/shortcuts
import widgets/toasts
import widgets/tooltips
import ./desk
import ./views/caption { Caption }
import ./views/side_panel { SidePanel }
import ./views/cutaway { Cutaway }
import ./views/documents { OpenDocument }
import ./views/glance { Glance }
import ./views/look_ahead { LookAhead }
import ./views/masthead { Masthead }

// Undo doesn't outlast a reload, so a flight is only thrown away by someone who has said yes.
claim before desk.start_over() { dialog.confirm returned true }

type Shortcut = undo | redo

const commands: List<shortcuts.Command<Shortcut>> = [
  shortcuts.Command { id: :undo, label: "Undo", keys: "mod+z" },
  shortcuts.Command { id: :redo, label: "Redo", keys: "mod+shift+z" },
]

view Page() {
  var listener = shortcuts.Listener()

  <div
    class="dark page"
    on.keydown={
      shortcut = @listener.press(event, commands) else return
      match shortcut {
        :undo => desk.undo_change()
        :redo => desk.redo_change()
      }
    }
  >
    <Masthead/>
    if desk.is_save_unreadable {
      <p class="alert warning" role="alert">
        "The saved flight couldn't be read, so this is a new one."
      </p>
    }
    <main>
      <div class="stage">
        <div>
          <Glance/>
          <Cutaway/>
        </div>
        <Caption/>
        <LookAhead/>
      </div>
      <SidePanel/>
    </main>
    <OpenDocument/>
    <dialog.ConfirmDialog/>
    <toasts.ToastList/>
    <tooltips.Tooltips/>
  </div>
}
