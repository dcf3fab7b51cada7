// The delivery list: which picture to copy to which name, when the book goes out as a folder.
import json { Json }
import ./pages { Leaf, Page }
import ./shots { Shot }

pub data File { name: Text, image: Text, label: Text? }
pub File is Json { writes_null = true }

pub data Delivery { files: List<File> }
pub Delivery is Json

// Takes all of a volume's leaves, in order.
pub fn list(leaves: [Leaf], taken: [Shot]) -> Delivery {
  Delivery { files: pages.lay_out(pages.in_book(leaves), taken, Map()).filter_map(file_of) }
}

// A file has its page's position, and isn't counted among the files. Otherwise a missing shot would
// shift the later pages in a viewer.
fn file_of(page: Page) -> File? {
  image = try page.capture?.image
  File { name: page.position.zero_pad(5) + ending(image), image, label: page.label }
}

// Includes the dot, and is empty if the image has no ending.
fn ending(image: Str) -> Str {
  dot = image.find_last('.') else return ""
  rest = image.bytes[dot + 1..]
  if 1 <= rest.size <= 5 and rest.all(c => c.is_letter() or c.is_digit()) {
    image[dot..]
  } else {
    ""
  }
}
