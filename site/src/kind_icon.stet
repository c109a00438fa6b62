import icons { Icon }
import ../../share/kinds { Kind }

pub view KindIcon(kind: Kind) { <span class="tile"><Icon name={drawing(kind)}/></span> }

fn drawing(kind: Kind) -> icons.Drawing {
  match kind {
    :yard => icons.sprout
    :pickup => icons.backpack
    :childcare => icons.baby
    :meal => icons.cooking_pot
    :errand => icons.shopping_basket
    :ride => icons.car_front
    :repair => icons.wrench
    :pets => icons.paw_print
    :company => icons.coffee
  }
}
