// A cook-off, as its tasters see it.
import ./cook_off_layout { CookOffLayout }

view CookOffScreen(id: Text) at "/cook-offs/{id}" in CookOffLayout {
  <p class="empty">"The organizer hasn't listed any pots yet."</p>
}
