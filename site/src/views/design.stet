import extra/panes { Pane, Panes }
import ./inspector { Inspector }
import ./stage { Stage }
import ./timeline { Timeline }

const layout = [
  Pane { label: "Stage", least: 220 },
  Pane { label: "Timeline", size: 356, least: 160 },
]

pub view Design() {
  <div class="design">
    <div class="work">
      <Panes panes={layout} is_stacked>
        view pane(index) {
          if index == 0 { <Stage/> } else { <Timeline/> }
        }
      </Panes>
    </div>
    <Inspector/>
  </div>
}
