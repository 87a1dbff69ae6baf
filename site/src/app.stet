import widgets/shortcuts
import widgets/toasts
import widgets/tooltips
import ./panels/basis { Basis }
import ./panels/editor { Editor }
import ./panels/timeline { Conditions, Timeline }
import ./panels/top_bar { TopBar }
import ./panels/tree_tools { SketchTools, TreeTools }
import ./panels/warnings { Warnings }
import ./panels/work_list { WorkList }
import ./picture/picture { Picture }
import ./picture/plan { Plan }
import ./press/dragging
import ./press/press
import ./state/document
import ./state/sketching
import ./state/undoing
import ./state/viewing

// Nothing undoes or redoes a saved change without first looking for an outline that's under way.
claim never uses document.step_back except [undoing.undo]
claim never uses document.step_forward except [undoing.redo]

type Command = undo | redo | escape

const commands = [
  shortcuts.Command { id: Command.undo, label: "Undo", keys: "mod+z" },
  shortcuts.Command { id: Command.redo, label: "Redo", keys: "mod+shift+z" },
  shortcuts.Command { id: Command.escape, label: "Call off a drag or an outline", keys: "escape" },
]

// A key acts on the drag or the outline that's under way, before the survey.
fn run(command: Command) {
  if dragging.is_dragging { return dragging.cancel() }
  match command {
    :undo => undoing.undo()
    :redo => undoing.redo()
    :escape if sketching.is_active => sketching.cancel()
    :escape => viewing.select(none)
  }
}

// A press in a picture fixes the height of each band that's above it, so that the picture stays
// still. So whatever goes above a picture has to be marked `data-band`, or be a child of something
// that's marked `data-bands`. It can't have a `style`, since press/stillness sets and clears that.
view Page() {
  var listener = shortcuts.Listener()

  <div
    class="page"
    on.mount={press.follow()}
    on.keydown={if @listener.press(event, commands) is some(command) { run(command) }}
  >
    <TopBar data-band=""/>
    <main>
      <Stage/>
      <WorkList/>
      <Editor/>
      <Basis/>
    </main>
    <footer class="hint">
      "A planning aid, and not a permit to work near a live line. Only standing crowns are measured, to one wire. It leaves out falling or swaying trees, breaking limbs, trunks, ground that slopes across the line, a wire that gallops, and the next span. Everything stays in this browser."
    </footer>
    <toasts.ToastList/>
    <tooltips.Tooltips/>
  </div>
}

view Stage() {
  <section class="stage" aria-label="Views of the span" data-bands="">
    <div class="toolbar">
      if sketching.is_active {
        <SketchTools/>
      } else {
        if document.corridor is some(corridor) { <Conditions corridor={corridor}/> }
        <TreeTools/>
      }
    </div>
    <Picture/>
    <Warnings/>
    <Timeline/>
    <Plan/>
  </section>
}
