// The main part of the page, which has a tab for the diagram and for each chart.
import widgets/tabs
import ./coverage_chart { CoverageChart }
import ./diagram { Diagram }
import ./feature_chart { FeatureChart }

table Tab  | label: Str {
  diagram  | "Diagram"
  coverage | "Coverage chart"
  features | "Feature chart"
}

var shown = Tab.diagram

pub view Stage() {
  <div class="stage">
    <tabs.Tabs
      id="views"
      class="tabs"
      aria-label="Views"
      items={Tab.all}
      selected={@shown}
      on.select={@shown = value}
    >
      view label(tab) { {tab.label} }
    </tabs.Tabs>
    <tabs.Panel id="views" class="panel">
      match @shown {
        :diagram => <Diagram/>
        :coverage => <div class="chart"><CoverageChart/></div>
        :features => <div class="chart"><FeatureChart/></div>
      }
    </tabs.Panel>
  </div>
}
