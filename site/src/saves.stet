// What the browser keeps between visits: the latest design, and the earlier ones that it replaced.
import storage
import widgets/toasts
import ./rules/design { Design }
import ./rules/formats { from_save, to_save }
import ./rules/past { Past }

live saved =
  storage.slot("design", Design {}, from_text: from_save<Design>, to_text: to_save<Design>)

live past = storage.slot("past", Past {}, from_text: from_save<Past>, to_text: to_save<Past>)

pub fn latest() -> Design { @saved.value }

// The oldest comes first.
pub fn earlier() -> List<Design> { @past.value.designs }

// The design that's replaced joins the earlier ones, unless it's the one that's `superseded`.
pub fn save(design: Design, superseded: Design? = none) {
  // What's replaced may be another tab's, which a tab that was frozen hasn't heard of.
  @saved.read_again()
  replaced = copy @saved.value
  if replaced != superseded { @past.change(it => it.keep(replaced)) }
  @saved.set(design)
}

task report_damaged_herd {
  run while @saved.is_unreadable

  toasts.show("Your saved herd is damaged, so it can't be shown.", kind: :error)
}

task report_damaged_past {
  run while @past.is_unreadable

  toasts.show("Your earlier designs are damaged, so Undo can't reach them.", kind: :error)
}
