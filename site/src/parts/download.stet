import browser
import ./today { today }

// Offers a file, with today's date in its name.
pub fn download(text: Str, name: Str, extension: Str) {
  Files.download(File([text], "{name} {today()}.{extension}"))
}
