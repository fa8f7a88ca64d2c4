// Getting back saved text that can't be read as a plan. Before the store's slot saves over such
// text, it sets it aside under "plan.unread", or else "plan.unread.2" and so on.
import widgets/toasts
import ./store { plan_key }

// The saved text, exactly as it is, if it can't be read.
pub fn unreadable_text() -> Text? {
  store.read_again()
  if store.is_unreadable { Storage.get(:local, plan_key) } else { none }
}

// The oldest comes first.
pub fn texts_set_aside() -> List<Text> {
  Storage.keys(:local)
    .filter(key => key.starts_with("{plan_key}.unread"))
    .sorted_by(key => key.size)
    .filter_map(key => Storage.get(:local, key))
}

// Saves the plan that's showing in place of any unreadable text. If it does, it gives the `news`,
// and says where that text has gone.
pub fn keep_shown_plan(news: Str) {
  if unreadable_text() is none { return }
  store.save_again()
  if not store.is_unreadable { toasts.show("{news} The Plan menu has the unreadable one.") }
}
