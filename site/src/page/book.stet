// The notebook as the browser keeps it. Each entry is a record of its own, so that two tabs can't
// lose each other's, and damage to one spares the rest.
import page
import storage
import widgets/toasts
import ../notebook/entry { Entry, Percent }
import ../notebook/notebook
import ../world { World }

live saved = storage.records<Entry>("notebook", shows_notice: false)

pub live entries = @saved.all
pub live is_loading = @saved.is_loading
pub live has_failed = @saved.has_failed

// What's saved but can't be read is left where it is.
pub live complaint: Text? = if @saved.is_unavailable {
  "The saved notebook couldn't be read, since this browser wouldn't open it."
} else if not @saved.unreadable.is_empty() {
  "{@saved.unreadable.size.with_noun("entry", "entries")} in the notebook couldn't be read."
} else {
  none
}

task complain {
  restart on @complaint

  if @complaint is some(text) { toasts.show(text, kind: :warning, duration: 12s) }
}

// `evenness` is the verdict, if there's just been one. Returns false if there's no silver.
pub fn write(world: World, evenness: Percent?) -> ignorable Bool {
  stamp = notebook.next_stamp(@saved.all, Clock.now().ms())
  @saved.set(page.uuid(), Entry.of(world, evenness, stamp) else return false)
  true
}

pub fn remove(id: Str) { @saved.remove(id) }
