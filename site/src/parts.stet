// Small pieces that several screens draw.
import icons { Icon }
import ../../share/gear { Kind }

pub view KindIcon(kind: Kind) {
  <span class="kind-icon {kind.name}" title={kind.label}>
    match kind {
      :nets => <Icon name={icons.grid_3x3}/>
      :pots => <Icon name={icons.box}/>
      :electronics => <Icon name={icons.radar}/>
      :other => <Icon name={icons.life_buoy}/>
    }
  </span>
}
