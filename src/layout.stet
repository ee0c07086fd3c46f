// The shape of the tree of collectors, which every node knows from the start.
import ./counts { Positive }
import ./ranges { Span }

pub type Fanout = Int where 2 <= it <= 2_147_483_647

// The operator is whoever runs the command, and asks the top for each sample.
pub type Node = operator | collector(Size) | process(Size)

// The collector at the top, which is part of the command. The others are numbered level by level.
pub const top = 0

pub type Layout {
  pub readonly process_count: Positive,
  fanout: Fanout,
  levels: List<Span>,  // the collectors' numbers, from the top down
}

pub fn Layout.new(process_count: Positive, fanout: Fanout) -> Layout {
  var widths: List<Int> = [process_count.ceil_div(fanout)]
  while widths[0] > 1 { widths.insert(0, widths[0].ceil_div(fanout)) }

  var levels = List<Span>(), first: Size = top
  for width in widths {
    levels.push(Span { from: first, to: first + width })
    first += width
  }

  Layout { process_count, fanout, levels }
}

// How many collectors there are below the top, which is also the last one's number.
pub fn Layout.collector_count(self) -> Size { @levels[@levels.size - 1].to - 1 }

// How many hops it takes to get from the top to a process.
pub fn Layout.depth(self) -> Size { @levels.size }

// The children that a collector starts with.
pub fn Layout.children(self, collector: Size) -> List<Node> {
  level = @levels.find_where(span => collector < span.to) else panic("no such collector")
  first = (collector - @levels[level].from) * @fanout
  if @levels.get(level + 1) is some(below) {
    count = min(@fanout, below.to - below.from - first)
    List.filled_by(count, i => Node.collector(below.from + first + i))
  } else {
    List.filled_by(min(@fanout, @process_count - first), i => Node.process(first + i))
  }
}
