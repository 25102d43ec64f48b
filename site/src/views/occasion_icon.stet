import icons { Icon }
import ../rules/calendar { Occasion }

pub view OccasionIcon(occasion: Occasion) {
  match occasion {
    :feast => <Icon name={icons.cooking_pot}/>
    :market => <Icon name={icons.shopping_basket}/>
    :wedding => <Icon name={icons.heart}/>
    :games => <Icon name={icons.trophy}/>
    :meeting => <Icon name={icons.users}/>
  }
}
