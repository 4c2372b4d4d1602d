// The small signs that stand for the same thing on every screen.
import icons { Icon }
import ../../share/ratings { Area }

pub view AreaIcon(area: Area) {
  match area {
    :shelves => <Icon name={icons.shelving_unit}/>
    :coffee => <Icon name={icons.coffee}/>
    :trash => <Icon name={icons.trash_2}/>
    :register => <Icon name={icons.banknote}/>
  }
}
