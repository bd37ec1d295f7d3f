// The keeper's notebook, which is the panel beside the yard.
import widgets/tabs
import ./chart { RankingChart }
import ./journal { Journal }

table Section | label: Str {
  ranking     | "Ranking"
  diary       | "Diary"
}

var section = Section.ranking

pub view Notebook() {
  <aside class="notebook" aria-label="Notebook">
    <tabs.Tabs
      id="notebook"
      aria-label="Notebook sections"
      items={Section.all}
      selected={@section}
      on.select={@section = value}
    >
      view label(item) { {item.label} }
    </tabs.Tabs>
    <tabs.Panel id="notebook">
      match @section {
        :ranking => <RankingChart/>
        :diary => <Journal/>
      }
    </tabs.Panel>
  </aside>
}
