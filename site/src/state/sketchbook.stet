// The drawing, which is kept in the browser, and its history.
import storage
import extra/undo
import widgets/dialog
import ../rules/drawing { Change, Drawing }
import ../rules/samples { Sample }

var history = undo.History<Drawing>.new(max_steps: 200)

// Earlier releases saved to the local area, which a killed browser can undo a minute of.
live earlier = storage.slot("drawing", Sample.chef.drawing())

// Undo is forgotten when another tab draws, or it would erase that tab's work.
live saved =
  storage.slot("drawing", @earlier.value, area: :unsent, on.outside_change: @history.clear())

pub live drawing = @saved.value
pub live can_undo = @history.can_undo()
pub live can_redo = @history.can_redo()

// A tab that's frozen isn't told what the others save, so every change starts from this.
fn newest() -> Drawing {
  @saved.read_again()
  @drawing
}

pub fn apply(change: Change) { replace_with(newest().after(change)) }

// Undo isn't saved, so it's too little to stand between one click and the cook's own work.
pub action start_from(fresh: Drawing) {
  skip if running

  current = newest()
  is_spare = current.strokes.is_empty() or Sample.all.any(sample => sample.drawing() == current)
  if is_spare
      or await dialog.confirm(
        "Replace your drawing?",
        detail: "Undo can bring it back, but not after you reload or leave this page.",
        accept: "Replace it",
        decline: "Keep it",
        is_destructive: true,
      ) {
    replace_with(fresh)
  }
}

// This is one step to undo, unless it changes nothing.
fn replace_with(next: Drawing) {
  if next == newest() { return }
  @history.record(@drawing)
  @saved.set(next)
}

pub fn undo() {
  var shown = newest()
  if @history.undo(edit shown) { @saved.set(shown) }
}

pub fn redo() {
  var shown = newest()
  if @history.redo(edit shown) { @saved.set(shown) }
}
