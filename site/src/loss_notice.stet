// Tells a taster why the organizer took something off their card. That may have been undone since.
import ../../src/ballot { Notice }

pub view LossNotice(notice: Notice, has_prizes: Bool) {
  <span class="loss">
    match notice {
      :removed => "The organizer removed you and let you back in. Any vote of yours was thrown away."
      :named_cook(number) => {
        pot = if number is some(known) { "pot {known}" } else { "a pot" }
        "You were named as a cook of {pot}, so you lost your tick on it, and any favorite."
      }
    }
    if has_prizes { " Any prize picks went too." }
  </span>
}
