// The spreadsheets that go in and out of the page.
import browser
import uploads
import widgets/dialog
import ./board { Board }
import ./csv_file { Unreadable }
import ./desk
import ./order
import ./parts_file
import ./sample
import ./shelf { Shelf }
import ./shelf_file

pub fn download_parts(shown: Board) { download(shown.name, parts_file.write(shown.lines)) }

pub fn download_shelf() { download("Shelf", shelf_file.write(desk.lots)) }

pub fn download_order() { download(order_name(), order.spreadsheet_csv(desk.quoted)) }

// It has no byte order mark, which a program could take for part of the first heading.
pub fn download_supplier_order() {
  Files.download(File([order.supplier_csv(desk.quoted)], "{order_name()} to upload.csv"))
}

fn order_name() -> Text { "{desk.name} order for {desk.boards}" }

// Excel needs the byte order mark to read µ and Ω.
fn download(name: Str, text: Str) { Files.download(File(["\u{feff}{text}"], "{name}.csv")) }

pub view PartsListDialog(on.open: Board, on.close) {
  <FileDialog
    title="Open a parts list"
    read={read_board}
    on.open={on.open(value)}
    on.close={on.close()}
  >
    "It's a CSV file with a row for each part. The role is " <code>"main"</code>
    ", or for a substitute " <code>"approved"</code> " or " <code>"not approved"</code>
    ", and prices look like " <code>"1=0.10; 100=0.04"</code> ". "
    <button class="link" on.click={download_parts(sample.firefly_badge())}>
      "Download an example"
    </button>
  </FileDialog>
}

pub view ShelfFileDialog(on.open: Shelf, on.close) {
  <FileDialog title="Open a shelf" read={read_shelf} on.open={on.open(value)} on.close={on.close()}>
    "It's a CSV file with the columns " <code>"Part number,Pieces"</code>
    " and a row for each lot. It replaces the whole shelf."
  </FileDialog>
}

type TextFile { name: Text, text: Text }

fn read_board(file: TextFile) -> Board {
  Board { name: file.name.cut_last('.').0, lines: parts_file.read(file.text) }
}

fn read_shelf(file: TextFile) -> Shelf { shelf_file.read(file.text) }

// `children` say what the file should have in it.
view FileDialog<T: Copy + Owned>(
  title: Str,
  read: fn(TextFile) -> T fails Unreadable,
  children: view(),
  on.open: T,
  on.close,
) {
  var problem: Text? = none

  action open_file(files: List<File>) {
    restart if running

    file = files.first() else return
    name = Files.name(file)
    text = await Files.read_text(file) else {
      @problem = "{name} isn't UTF-8 text. Save it from your spreadsheet as “CSV UTF-8”."
      return
    }

    opened = read(TextFile { name, text }) catch unreadable {
      @problem = "{name} wasn't opened. {unreadable.message}"
      return
    }

    await on.open(opened)
  }

  <dialog.Dialog aria-labelledby="import-title" on.close={on.close()}>
    <div class="stack">
      <h2 id="import-title">{title}</h2>
      <p>children()</p>
      <uploads.DropZone class="empty" on.files={open_file(value)}>
        <p>"Drop a file here, or"</p>
        <uploads.FileButton
          class="primary"
          accept=".csv"
          multiple={false}
          on.files={open_file(value)}
        >
          "Choose a file"
        </uploads.FileButton>
      </uploads.DropZone>
      if @problem is some(message) { <p class="alert danger" role="alert">{message}</p> }
      <button on.click={on.close()}>"Cancel"</button>
    </div>
  </dialog.Dialog>
}
