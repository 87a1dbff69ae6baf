import widgets/toasts
import widgets/tooltips
import ./panels/editor { Editor }
import ./panels/timeline { Conditions, Timeline }
import ./panels/top_bar { TopBar }
import ./panels/tree_tools { TreeTools }
import ./panels/warnings { Warnings }
import ./panels/work_list { WorkList }
import ./picture/picture { Picture }
import ./state/document

view Page() {
  <div class="page">
    <TopBar/>
    <main>
      <Stage/>
      <WorkList/>
      <Editor/>
    </main>
    <toasts.ToastList/>
    <tooltips.Tooltips/>
  </div>
}

view Stage() {
  <section class="stage" aria-label="Side view">
    <div class="toolbar">
      if document.corridor is some(corridor) { <Conditions corridor={corridor}/> }
      <TreeTools/>
    </div>
    <Picture/>
    <Warnings/>
    <Timeline/>
  </section>
}
