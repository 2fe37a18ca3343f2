// Tells the player when the browser refuses to store their work.
import widgets/toasts
import ./aside
import ./keeping

// The notice goes once everything has been stored. After it's dismissed, it returns only if more is
// at stake: the village as well as the list, or another village on the list.
task warn_of_refusal {
  run while keeping.has_failed or aside.has_failed
  restart on keeping.has_failed, aside.villages

  warning = if keeping.has_failed {
    "This browser won’t store your village, so it isn’t being kept."
  } else {
    "This browser won’t store the list of earlier villages, so the one that you left isn’t being kept."
  }

  _ = await toasts.show_with_button(warning, "OK", kind: :error, duration: 0s)
}
