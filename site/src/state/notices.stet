import widgets/toasts

// A notice that comes again takes the place of the one that's showing. It has a button because only
// such a toast can be taken back, which stopping its caller does.
pub action show(text: Text, kind: toasts.Kind = :info, duration: Duration = 5s) {
  restart if running for text

  _ = await toasts.show_with_button(text, "OK", kind: kind, duration: duration)
}
