import widgets/toasts

// A notice that comes again takes the place of the one that's showing.
pub action show(text: Text, kind: toasts.Kind = :info) {
  restart if running for text

  await show_for(5s, text, kind)
}

// It has a button because only such a toast can be taken back, which stopping its caller does.
pub fn show_for(duration: Duration, text: Str, kind: toasts.Kind = :info) {
  _ = await toasts.show_with_button(text, "OK", kind: kind, duration: duration)
}
