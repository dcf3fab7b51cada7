// Finds the pages that chapters and other contents entries start and end on.
import json { Json }
import ./pages { Page }
import ./sides { Side }

pub data Entry { id: Int, title: Text, first: Side, last: Side }

pub data End { position: Int, side: Side, label: Text? }
pub End is Json { writes_null = true }

pub data Located { id: Int, title: Text, first: End, last: End }
pub Located is Json

pub data OutsideBook { entry: Int }

spec fn is_page_of(end: End, side: Side, book: [Page]) -> Bool {
  end.side == side and any page in book {
    page.side == side and page.position == end.position and page.label == end.label
  }
}

spec fn is_place_of(located: Located, entry: Entry, book: [Page]) -> Bool {
  located.id == entry.id
    and located.title == entry.title
    and is_page_of(located.first, entry.first, book)
    and is_page_of(located.last, entry.last, book)
}

spec fn are_within(entries: [Entry], book: [Page]) -> Bool {
  every entry in entries {
    (any page in book { page.side == entry.first }) and any page in book { page.side == entry.last }
  }
}

fn locate(entries: [Entry], book: [Page]) -> List<Located> {
  claim succeeds == are_within(entries, book)

  // Each entry keeps its sides, and has the positions and labels that those have now.
  claim if succeeds {
    result.size == entries.size
      and every i, entry in entries { is_place_of(result[i], entry, book) }
  }

  ends = Map.of(
    book,
    page => (page.side, End { position: page.position, side: page.side, label: page.label }),
  )
  entries.map(entry => Located {
    id: entry.id,
    title: entry.title,
    first: ends.get(entry.first) else fail OutsideBook { entry: entry.id },
    last: ends.get(entry.last) else fail OutsideBook { entry: entry.id },
  })
}

// In reading order, with a part before the chapters inside it.
pub fn table_of_contents(entries: [Entry], book: [Page]) -> List<Located> {
  claim succeeds == are_within(entries, book)
  claim if succeeds { is_permutation(result, locate(entries, book)) }
  claim if succeeds {
    every i in 1..result.size {
      (above, below) = (result[i - 1], result[i])
      above.first.position < below.first.position
        or above.first.position == below.first.position
          and above.last.position >= below.last.position
    }
  }

  locate(entries, book).sorted_by(entry => (entry.first.position, -entry.last.position, entry.id))
}
