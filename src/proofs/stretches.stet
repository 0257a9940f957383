// A lemma about spans that fill a leg.
part of stretches

proof fn filling_has_each_distance(spans: [Span], end: Int, distance: Int) {
  require fill_up_to(spans, end), 0 <= distance < end
  claim any span in spans { span.first <= distance <= span.last }
  decreases spans.size

  last = spans[spans.size - 1]
  if distance < last.first {
    filling_has_each_distance(spans[..spans.size - 1], last.first, distance)
  }
}
