// Tells the person which of their saved plans couldn't be read.
import widgets/toasts
import ../rules/salvage { Salvage }

// Damaged text stays under its key until the next save, and so is told of at each visit till then.
pub fn tell_of_losses(key: Str) {
  text = Storage.get(:local, key) else return
  salvage = Salvage.of(text)
    else return warn("Your saved plans couldn't be read, so every sea starts afresh.")

  for lost in salvage.lost {
    warn("{lost.title}'s plan couldn't be read, so that sea is back at its first draft.")
  }
}

fn warn(text: Str) { toasts.show(text, kind: :warning, duration: 0s) }
