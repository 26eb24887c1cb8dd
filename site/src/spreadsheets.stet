// The files that the page offers to download.
import browser
import ./desk
import ./order

pub fn download_order() {
  download("{desk.name} order for {desk.boards}", order.to_csv(desk.quoted))
}

// Excel needs the byte order mark to read µ and Ω.
fn download(name: Str, text: Str) { Files.download(File(["\u{feff}{text}"], "{name}.csv")) }
