// The verdict, and the ways to look into it.
import widgets/tabs
import ./evidence { Evidence }
import ./groupings { Groupings }
import ./inventory { Inventory }
import ./sizes { Sizes }
import ./verdict { Verdict }

table Tab   | label: Str {
  skeletons | "Skeletons"
  evidence  | "Evidence"
  sizes     | "Sizes"
  inventory | "Inventory"
}

pub view Results() {
  var selected = Tab.skeletons

  <div class="stack results">
    <Verdict/>
    <tabs.Tabs
      id="findings"
      aria-label="Findings"
      items={Tab.all}
      selected={@selected}
      on.select={@selected = value}
    >
      view label(tab) { {tab.label} }
    </tabs.Tabs>
    <tabs.Panel id="findings">
      match @selected {
        :skeletons => <Groupings/>
        :evidence => <Evidence/>
        :sizes => <Sizes/>
        :inventory => <Inventory/>
      }
    </tabs.Panel>
  </div>
}
