// The tabs in which the survey's numbers are typed.
import widgets/tabs
import ../state/viewing { Panel }
import ./span_panel { SpanPanel }
import ./tree_panel { TreePanel }
import ./utility_panel { UtilityPanel }

pub view Editor() {
  <section class="card editor screen-only" aria-label="Measurements and figures">
    <tabs.Tabs
      id="editor"
      aria-label="What to edit"
      items={Panel.all}
      selected={viewing.panel}
      on.select={viewing.show_panel(value)}
    >
      view label(panel) { {panel.label} }
    </tabs.Tabs>
    <tabs.Panel id="editor">
      <div class="panel">
        match viewing.panel {
          :tree => <TreePanel/>
          :span => <SpanPanel/>
          :utility => <UtilityPanel/>
        }
      </div>
    </tabs.Panel>
  </section>
}
