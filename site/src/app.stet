import ./panels/timeline { Conditions, Timeline }
import ./panels/work_list { WorkList }
import ./picture/picture { Picture }
import ./state/document

view Page() {
  <div class="page">
    <header><h1>"Line Sag and Trees"</h1></header>
    <main>
      <Stage/>
      <WorkList/>
    </main>
  </div>
}

view Stage() {
  <section class="stage" aria-label="Side view">
    <div class="toolbar">
      if document.corridor is some(corridor) { <Conditions corridor={corridor}/> }
    </div>
    <Picture/>
    <Timeline/>
  </section>
}
