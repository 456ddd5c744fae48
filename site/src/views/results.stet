// The verdict, and the ways to look into it.
import widgets/tabs
import ./evidence { Evidence }
import ./groupings { Groupings }
import ./inventory { Inventory }
import ./sizes { Sizes }
import ./verdict { Verdict }

table Sheet | label: Str {
  skeletons | "Skeletons"
  evidence  | "Evidence"
  sizes     | "Sizes"
  inventory | "Inventory"
}

pub view Results() {
  var sheet = Sheet.skeletons

  <div class="stack results">
    <Verdict/>
    <tabs.Tabs
      id="sheets"
      aria-label="Findings"
      items={Sheet.all}
      selected={@sheet}
      on.select={@sheet = value}
    >
      view label(tab) { {tab.label} }
    </tabs.Tabs>
    <tabs.Panel id="sheets">
      match @sheet {
        :skeletons => <Groupings/>
        :evidence => <Evidence/>
        :sizes => <Sizes/>
        :inventory => <Inventory/>
      }
    </tabs.Panel>
  </div>
}
