import extra/panes { Pane, Panes }
import ./inspector { Inspector }
import ./stage { Stage }
import ./timeline { Timeline }

// In a short window, the timeline gives way to the stage.
fn first_layout() -> List<Pane> {
  (_, height) = Window.size()
  [
    Pane { label: "Stage", least: 220 },
    Pane { label: "Timeline", size: (height * 4 / 9).clamp(280, 380), least: 160 },
  ]
}

pub view Design() {
  var layout = first_layout()

  <div class="design">
    <div class="work">
      <Panes panes={@layout} is_stacked>
        view pane(index) {
          if index == 0 { <Stage/> } else { <Timeline/> }
        }
      </Panes>
    </div>
    <Inspector/>
  </div>
}
