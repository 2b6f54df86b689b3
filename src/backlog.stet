// A backlog is a seeker's queue of notices. A change to the broker copies each queue that it
// touches, so a long one is kept in frozen pages, which the copy shares. A batch keeps its pages,
// since a task pays about 100 bytes for each different Frozen that it holds.
import ./notices { Notice }

const page_size = 100
pub const max_batch_size = 1_000

pub type Backlog { pages: List<Frozen<List<Notice>>> = [], newest: List<Notice> = [] }
  claim @newest.size < page_size and every page in @pages { page.size == page_size }

spec fn joined(pages: [Frozen<List<Notice>>]) -> [Notice] { pages.flat_map(page => page.value) }

proof fn pages_line_up(pages: [Frozen<List<Notice>>]) {
  require every page in pages { page.size == page_size }

  claim joined(pages).size == pages.size * page_size
  claim every index in 0..pages.size * page_size {
    identical(joined(pages)[index], pages[index / page_size][index % page_size])
  }

  if not pages.is_empty() { pages_line_up(pages[..pages.size - 1]) }
}

// What's queued, oldest first.
pub spec fn Backlog.items(self) -> [Notice] { joined(@pages) + @newest }

pub fn Backlog.new() -> Backlog {
  claim result.items().is_empty()

  Backlog {}
}

pub fn Backlog.size(self) -> Int {
  claim result == @items().size

  proof pages_line_up(@pages)
  @pages.size * page_size + @newest.size
}

pub fn Backlog.push(edit self, take notice: Notice) {
  claim identical(@items(), (old self).items() + [old notice])

  @newest.push(notice)
  if @newest.size == page_size { @pages.push(Frozen.of(replace(edit @newest, []))) }
}

pub fn Backlog.extend(edit self, news: [Notice]) {
  claim identical(@items(), (old self).items() + news)

  for notice in news { @push(notice) }
}

// Removes the first 1,000 notices, or all of them, and returns them.
pub fn Backlog.take_batch(edit self) -> Backlog {
  claim identical(result.items() + @items(), (old self).items())
  claim result.items().size == min((old self).items().size, 1_000)

  if @size() < max_batch_size { return replace(edit self, Backlog {}) }
  later = @pages.split_off(max_batch_size / page_size)
  Backlog { pages: replace(edit @pages, later) }
}

pub fn Backlog.at(self, index: Size) -> read Notice {
  require index < @size()

  claim identical(result, @items()[index])

  proof pages_line_up(@pages)
  number = index / page_size
  if number < @pages.size { @pages[number][index % page_size] } else { @newest[index % page_size] }
}
