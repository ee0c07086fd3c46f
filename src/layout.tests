fn nodes_below(layout: Layout, collector: Size) -> List<Node> {
  var nodes = List<Node>()
  for child in layout.children(collector) {
    nodes.push(child)
    if child is :collector(number) { nodes.append(nodes_below(layout, number)) }
  }

  nodes
}

test "every process and collector is below the top once, and nobody has too many children" {
  for process_count in 1..=70 {
    for fanout in 2..=9 {
      layout = Layout.new(process_count, fanout)
      nodes = nodes_below(layout, top)
      expect nodes.size == process_count + layout.collector_count()
      for process in 0..process_count { expect nodes.has(:process(process)) }
      for number in 1..=layout.collector_count() { expect nodes.has(:collector(number)) }
      for number in 0..=layout.collector_count() {
        expect 1 <= layout.children(number).size <= fanout
      }
    }
  }
}

test "wide and deep trees have every process too" {
  (process_count, fanout) = each((4097, 2), (5000, 70), (40_001, 200), (3000, 2_147_483_647))
  layout = Layout.new(process_count, fanout)
  nodes = nodes_below(layout, top)
  expect nodes.size == process_count + layout.collector_count()
  expect nodes.filter(node => node is :process(_))
    == List.filled_by(process_count, process => Node.process(process))
}

test "4,096 processes take two levels of collectors" {
  layout = Layout.new(4096, 16)
  expect layout.collector_count() == 16 + 256 and layout.depth() == 3
  expect layout.children(1)[0] == :collector(17)
  expect layout.children(272)[15] == :process(4095)
}

test "the top reads a small job by itself" {
  expect Layout.new(2, 16).children(top) == [:process(0), :process(1)]
}
