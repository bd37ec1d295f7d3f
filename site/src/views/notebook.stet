// The keeper's notebook, which is the panel beside the yard.
import widgets/tabs
import ../reading { Section }
import ./chart { RankingChart }
import ./journal { Journal }
import ./profile { Profile }
import ./roster { Roster }

pub view Notebook() {
  <aside class="notebook" aria-label="Notebook">
    <tabs.Tabs
      id="notebook"
      aria-label="Notebook sections"
      items={Section.all}
      selected={reading.section}
      on.select={reading.turn_to(value)}
    >
      view label(item) { {item.label} }
    </tabs.Tabs>
    // The key makes each page of the notebook open at its top.
    <tabs.Panel id="notebook" key={reading.studied?.hen.name else reading.section.name}>
      match reading.section {
        :ranking => <RankingChart/>
        :hens => if reading.studied is some(bird) { <Profile bird={bird}/> } else { <Roster/> }
        :diary => <Journal/>
      }
    </tabs.Panel>
  </aside>
}
