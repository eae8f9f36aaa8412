// A link that gives a friend the very same dive.
import browser
import router
import widgets/dialog
import widgets/toasts
import ./dive { DiveNumber, perfect_score }
import ./game

fn page_address() -> Text { "{window.location.origin}{window.location.pathname}" }

pub action copy_link() {
  skip if running

  link = "{page_address()}?dive={game.progress.number}"
  boast = "I won {game.progress.pearls()} of {perfect_score} pearls in The Odd Basket Star."
  if await Clipboard.write("{boast} Try the same dive: {link}") {
    toasts.show("Copied your score, with a link to this dive.")
  } else {
    toasts.show("This browser wouldn't copy the link, which is {link}", duration: 0s)
  }
}

// Starts the dive that the address names, and asks first if that would abandon another.
pub view Invitation() {
  task follow_link {
    number = linked_dive() else return
    if number != game.progress.number { await take_up(number) }

    // Otherwise a reload would follow the link again.
    router.replace("?")
  }

  <dialog.ConfirmDialog/>
}

fn linked_dive() -> DiveNumber? {
  text = try router.query("dive")
  DiveNumber.of(try text.to_int())
}

fn take_up(number: DiveNumber) {
  if not game.progress.is_under_way() { return game.start_dive(number) }
  is_accepted = await dialog.confirm(
    "Start the dive from this link?",
    detail: "The dive that you've begun will be lost.",
    accept: "Start it",
    decline: "Keep mine",
  )

  if is_accepted { game.abandon_dive_for(number) }
}
