// Why a search only has to read the top of each heap. None of this is built.

part of ranking

proof fn top_is_fullest(heap: [Node]) {
  require every child in 1..heap.size { is_in_order(heap[(child - 1) / 2], heap[child]) }
  claim every position in 0..heap.size { is_in_order(heap[0], heap[position]) }
}
