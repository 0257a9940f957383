// A lemma about spans that fill a leg.
part of stretches

proof fn filling_has_each_step(spans: [Span], end: Int, step: Int) {
  require fill_up_to(spans, end), 0 <= step < end
  claim any span in spans { span.first <= step <= span.last }
  decreases spans.size

  last = spans[spans.size - 1]
  if step < last.first {
    filling_has_each_step(spans[..spans.size - 1], last.first, step)
  }
}
