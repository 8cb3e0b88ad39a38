import icons { Icon }
import widgets/dialog
import widgets/shortcuts { Command }
import widgets/tabs
import widgets/toasts
import widgets/tooltips
import ./desk
import ./screens { Screen }
import ./views/correct { Correct }
import ./views/files { FileButtons }
import ./views/item_sheet { OpenItem }
import ./views/ledgers { Ledgers }
import ./views/notices { NothingYet, Notices }
import ./views/reconcile { Reconcile }
import ./views/sign_off { SignOffScreen }

type Shortcut = undo | redo

const commands: List<Command<Shortcut>> = [
  Command { id: Shortcut.undo, label: "Undo", keys: "mod+z" },
  Command { id: Shortcut.redo, label: "Redo", keys: "mod+shift+z" },
]

view Page() {
  var listener = shortcuts.Listener()

  <div
    class="app"
    on.keydown={match @listener.press(event, commands) else return {
      :undo => desk.step_back()
      :redo => desk.step_forward()
    }}
  >
    <header class="top-bar" id="top">
      <h1><Icon name={icons.arrow_left_right}/>"Face to Face"</h1>
      <tabs.Tabs
        id="steps"
        class="steps-bar"
        aria-label="Steps"
        items={Screen.all}
        selected={screens.current}
        on.select={screens.go_to(value)}
      >
        view label(screen) { {screen.label} }
      </tabs.Tabs>
      <div class="row tools"><FileButtons/><UndoButtons/></div>
    </header>
    <main>
      <tabs.Panel id="steps" class="screen">
        <Notices/>
        match screens.current {
          :ledgers => <Ledgers/>
          :sign_off if desk.is_signed => <SignOffScreen/>
          _ if not desk.has_figures => <NothingYet/>
          :reconcile => <Reconcile/>
          :correct => <Correct/>
          :sign_off => <SignOffScreen/>
        }
      </tabs.Panel>
    </main>
    <OpenItem/>
    <dialog.ConfirmDialog/>
    <toasts.ToastList/>
    <tooltips.Tooltips/>
  </div>
}

view UndoButtons() {
  <button
    class="ghost icon"
    aria-label="Undo"
    data-tip="Undo"
    disabled={not desk.can_undo}
    on.click={desk.step_back()}
  >
    <Icon name={icons.undo_2}/>
  </button>
  <button
    class="ghost icon"
    aria-label="Redo"
    data-tip="Redo"
    disabled={not desk.can_redo}
    on.click={desk.step_forward()}
  >
    <Icon name={icons.redo_2}/>
  </button>
}
