import ./panels/work_list { WorkList }
import ./picture/picture { Picture }

view Page() {
  <div class="page">
    <header><h1>"Line Sag and Trees"</h1></header>
    <main>
      <section class="stage" aria-label="Side view"><Picture/></section>
      <WorkList/>
    </main>
  </div>
}
