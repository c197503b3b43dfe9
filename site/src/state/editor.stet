// Where the designer is in the template.
import ./player { player }
import ./project

// The page opens partway through, where there's something to see.
pub live playhead = player(
  project.template.frames(),
  project.template.rate.per_second(),
  first_shown: project.template.frames() * 3 / 5,
)

pub live scene = project.rig.scene(project.rig.as_drawn(), @playhead.frame)
