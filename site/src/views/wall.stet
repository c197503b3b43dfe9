// All of the captions, playing together. They enter as one, and each leaves in its own time.
import extra/data_table/pagination { Pagination }
import ../rules/caption { Caption }
import ../rules/geometry { picture_height, picture_width }
import ../state/project
import ../state/review
import ./caption_list { FilterButtons, Status }
import ./picture { Layers }
import ./transport { Scrubber }
import ./words { Words }

// Many more than this wouldn't play smoothly.
const tiles_on_a_page = 48

// A tile shows only a band of the picture, round the place where the words come to rest.
const band_height = 520.0

live band_top = {
  scene = project.rig.stills.first()?.scene else project.rig.scene(project.rig.as_drawn(), 0)
  front_text = project.template.layers.find_where(layer => layer.is_text())
  middle = F64(project.template.origin_y) + (front_text.map(index => scene[index].y) else 0.0)
  (middle - band_height / 2.0).clamp(0.0, F64(picture_height) - band_height)
}

pub view Wall() {
  var wanted_page = 1
  live page_count = max(1, review.listed.size.ceil_div(tiles_on_a_page))
  live page = min(@wanted_page, @page_count)
  live first = (@page - 1) * tiles_on_a_page

  <section class="wall" aria-label="Wall">
    <div class="bar">
      <FilterButtons/>
      <Scrubber playhead={review.wall_playhead}/>
      if @page_count > 1 {
        <Pagination page={@page} page_count={@page_count} on.change={@wanted_page = value}/>
      }
    </div>
    if review.listed.is_empty() { <p class="empty">"There are no captions here."</p> }
    <div class="tiles">
      for caption in review.listed[@first..min(@first + tiles_on_a_page, review.listed.size)]
          key caption.number {
        <Tile caption={caption}/>
      }
    </div>
  </section>
}

view Tile(caption: Caption) {
  live frames = caption.schedule.played_frames()
  live frame = min(review.wall_playhead.frame, @frames)

  <button
    class="plain tile"
    aria-label="Caption {caption.number}: {caption.words.name}"
    on.click={review.look_at(caption.number)}
  >
    <svg viewBox="0 {@band_top} {picture_width} {band_height}" aria-hidden="true">
      if @frame < @frames {
        <Layers
          footprints={caption.footprints}
          scene={project.rig.scene(caption.schedule.spans, @frame)}
        />
      }
    </svg>
    <i class="elapsed" style.scale="{F64(@frame) / F64(max(@frames, 1))} 1"></i>
    <small>"{caption.number}. "<Words text={caption.words.name}/></small>
    if not caption.is_ready() { <span class="corner"><Status caption={caption}/></span> }
  </button>
}
