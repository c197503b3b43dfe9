import ./caption_list { CaptionList }

pub view Check() {
  <div class="check"><CaptionList/></div>
}
