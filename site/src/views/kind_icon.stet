import icons { Icon }
import ../rules/template { Kind }

pub view KindIcon(kind: Kind) {
  match kind {
    :fixed => <Icon name={icons.lock}/>
    :stretch => <Icon name={icons.move_horizontal}/>
    :repeat => <Icon name={icons.repeat}/>
  }
}
