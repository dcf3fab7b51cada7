// Finds the pages that contents entries start and end on.
import json { Json }
import ./pages { Page }
import ./sides { Side }

pub data Entry { id: Int, title: Text, first: Side, last: Side }

pub data End { position: Int, side: Side, label: Text? }
pub End is Json { writes_null = true }

pub data Located { id: Int, title: Text, first: End, last: End }
pub Located is Json

spec fn is_page_of(end: End, side: Side, book: [Page]) -> Bool {
  end.side == side and any page in book {
    page.side == side and page.position == end.position and page.label == end.label
  }
}

fn locate(entries: [Entry], book: [Page]) -> List<Located> {
  // Each entry keeps its sides, and has the positions and labels that those have now.
  claim result.size == entries.size
  claim every i, entry in entries {
    result[i].id == entry.id
      and result[i].title == entry.title
      and is_page_of(result[i].first, entry.first, book)
      and is_page_of(result[i].last, entry.last, book)
  }

  ends = Map.of(
    book,
    page => (page.side, End { position: page.position, side: page.side, label: page.label }),
  )
  entries.map(entry => Located {
    id: entry.id,
    title: entry.title,
    first: ends.get(entry.first) else panic("an entry starts in the book"),
    last: ends.get(entry.last) else panic("an entry ends in the book"),
  })
}

// In reading order, with a part before the chapters inside it.
pub fn table_of_contents(entries: [Entry], book: [Page]) -> List<Located> {
  claim is_permutation(result, locate(entries, book))

  locate(entries, book).sorted_by(entry => (entry.first.position, -entry.last.position, entry.id))
}
