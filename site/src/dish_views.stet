// How a pot is shown on every screen.
import icons { Icon }
import ../../share/dishes { Dish }

pub view PotTitle(number: Int, name: Str) {
  <span class="pot-title">
    <span class="pot-number">"{number}"</span>" " <span class="pot-name">{name}</span>
  </span>
}

pub view DishLabels(dish: Dish) {
  <span class="labels">
    <span class="heat">
      for _ in 0..dish.heat.flames { <Icon name={icons.flame}/> }
      <span>{dish.heat.label}</span>
    </span>
    for diet in dish.diets {
      <span class="badge" class.warning={diet.is_warning} class.success={not diet.is_warning}>
        {diet.label}
      </span>
    }
  </span>
}

// The prizes that a pot is entered in. By themselves, they'd look like prizes that it has won.
pub view PrizeLabels(names: [Text]) {
  if not names.is_empty() {
    <div class="labels prizes">
      <span class="entered">"Entered in"</span>
      <ul aria-label="Prizes">
        for name in names {
          <li class="badge primary"><Icon name={icons.award}/>{name}</li>
        }
      </ul>
    </div>
  }
}
