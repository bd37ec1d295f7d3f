// The keeper's notebook, which is the panel beside the yard.
import widgets/tabs
import ../reading { Section }
import ./chart { RankingChart }
import ./journal { Journal }
import ./profile { Profile }
import ./roster { Roster }

pub view Notebook() {
  <aside class="notebook" aria-label="Notebook">
    <tabs.Tabs
      id="notebook"
      aria-label="Notebook sections"
      items={Section.all}
      selected={reading.section}
      on.select={reading.turn_to(value)}
    >
      view label(item) { {item.label} }
    </tabs.Tabs>
    <tabs.Panel id="notebook">
      match reading.section {
        :ranking => <RankingChart/>
        :hens => if reading.studied is some(bird) { <Profile bird={bird}/> } else { <Roster/> }
        :diary => <Journal/>
      }
    </tabs.Panel>
  </aside>
}
