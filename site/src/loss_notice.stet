// Tells a taster why the organizer took something off their card. That may have been undone since.
import ../../src/ballot { Notice }
import ../../src/voting { SheetPrize }

pub view LossNotice(notice: Notice, has_prizes: Bool) {
  <span class="loss">
    match notice {
      :removed => "The organizer removed you and let you back in. Any vote of yours was thrown away."
      :named_cook(number) => {
        pot = if number is some(known) { "pot {known}" } else { "a pot" }
        "You were named as a cook of {pot}, so you lost your tick on it, and any favorite."
      }
    }
    if has_prizes { " Any prize picks went too." }
  </span>
}

// This draws nothing unless they've lost their pick for the prize.
pub view LostPickNotice(prize: SheetPrize) {
  if prize.taken_out is some(pot) {
    <p class="alert warning lost-pick">
      "The organizer took pot {pot} out of “{prize.name}”. You had ticked it, so your pick for that prize was cleared."
    </p>
  }
}
