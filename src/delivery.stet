// The delivery list: which picture to copy to which name, when the book goes out as a folder.
import json { Json }
import ./pages { Gap, Leaf, Page, are_gaps_of, gap_of, max_rows }
import ./shots { Shot }

pub data File { name: Text, image: Text, label: Text? }
pub File is Json { writes_null = true }

pub data Delivery { files: List<File>, missing: List<Gap> }
pub Delivery is Json

// Takes all of a volume's leaves, in order.
pub fn list(leaves: [Leaf], taken: [Shot]) -> Delivery {
  require leaves.size <= max_rows, taken.size <= max_rows

  claim never panics
  claim are_files_of(
    result.files,
    pages.lay_out(leaves.filter(leaf => leaf.awaits_session is none), taken, Map())
      .filter(page => page.capture is not none),
  )

  claim are_gaps_of(
    result.missing,
    pages.lay_out(leaves.filter(leaf => leaf.awaits_session is none), taken, Map())
      .filter(page => page.capture is none),
  )

  // An unfinished book never looks whole: both sides of each of its leaves are accounted for.
  claim result.files.size + result.missing.size
    == 2 * leaves.count(leaf => leaf.awaits_session is none)

  // No copy overwrites another, and a viewer shows them in order. The quota is 5,000 leaves.
  claim if 2 * leaves.size <= 99_999 { have_rising_names(result.files) }

  book = pages.lay_out(pages.in_book(leaves), taken, Map())
  missing = book.filter(page => page.capture is none).map(gap_of)
  Delivery { files: files_of(book), missing }
}

// The files are just these pages' pictures, in the same order.
spec fn are_files_of(files: [File], shown: [Page]) -> Bool {
  files.size == shown.size and every i, page in shown {
    page.capture?.image == some(files[i].image)
      and files[i].label == page.label
      and files[i].name == zero_padded(page.position, 5) + ending(files[i].image)
  }
}

spec fn have_rising_names(files: [File]) -> Bool {
  every j, later in files {
    every i in 0..j { files[i].name < later.name }
  }
}

fn files_of(book: [Page]) -> List<File> {
  claim are_files_of(result, book.filter(page => page.capture is not none))
  claim if book.size <= 99_999 and every i, page in book { page.position == i + 1 } {
    have_rising_names(result)
  }

  book.filter_map(file_of)
}

// A file has its page's position, and isn't counted among the files. Otherwise a missing shot would
// shift the later pages in a viewer.
fn file_of(page: Page) -> File? {
  image = try page.capture?.image
  File { name: page.position.zero_pad(5) + ending(image), image, label: page.label }
}

spec fn is_ending(text: [u8]) -> Bool {
  2 <= text.size <= 6
    and text[0] == '.'
    and every c in text[1..] { c is 'a'..='z' | 'A'..='Z' | '0'..='9' }
}

// Includes the dot, and is empty if the image has no ending.
fn ending(image: Str) -> Str {
  claim result == "" or (is_ending(result) and image.ends_with(result))
  claim every at in 0..image.size {
    if is_ending(image.bytes[at..]) { result == image.bytes[at..] }
  }

  dot = image.find_last('.') else return ""
  rest = image.bytes[dot + 1..]
  if 1 <= rest.size <= 5 and rest.all(c => c.is_letter() or c.is_digit()) {
    image[dot..]
  } else {
    ""
  }
}
