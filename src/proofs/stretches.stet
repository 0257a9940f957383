// A lemma about spans that fill a leg.
part of stretches

proof fn filling_has_each_step(spans: [Span], end: Int, step: Int) {
  require fill_up_to(spans, end), 0 <= step < end
  claim any span in spans { span.first <= step <= span.last }
  decreases spans.size

  last = spans[spans.size - 1]
  if step < last.first {
    filling_has_each_step(spans[..spans.size - 1], last.first, step)
  }
}

// Whether the last stretch ends at this distance, and none goes past it.
pub spec fn end_at(stretches: [Stretch], distance: Int) -> Bool {
  (stretches.is_empty() or stretches[stretches.size - 1].to.distance == distance)
    and every stretch in stretches { stretch.from.distance < stretch.to.distance <= distance }
}

spec fn end_of(spans: [Span]) -> Int {
  if spans.is_empty() { 0 } else { spans[spans.size - 1].last + 1 }
}
