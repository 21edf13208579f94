// A photo to trace a portrait from. It stays on this device, and isn't saved.
import browser
import widgets/toasts

pub var photo: File? = none

pub action choose(files: List<File>) {
  restart if running

  file = files.first() else return
  if await is_picture(file) {
    @photo = file
  } else {
    toasts.show("This browser can't show that file as a photo.", kind: :error)
  }
}

pub fn remove() { @photo = none }

fn is_picture(file: File) -> Bool {
  bytes = await Files.read_bytes(file) else return false
  bitmap = await window.create_image_bitmap(Blob([Uint8Array(bytes)])) catch _ { return false }
  bitmap.close()
  true
}
