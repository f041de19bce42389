// Whether an upload fits its user's quota of samples, and which samples go to make room for it.
import ./expectation { Example }
import ./sample { Sample, SampleName }

const max_samples = 200
const max_total_size = 16 << 20

// Returns which of the user's other samples have to be dropped, or none if room can't be made.
pub fn drops_for(upload: Sample, others: [Example]) -> List<SampleName>? {
  // The spare samples go in order, and only until it fits.
  spec in_order = spare_names(others)
  claim if result is some(gone) {
    gone.size <= in_order.size
      and gone == in_order[..gone.size]
      and is_within_quota(upload, without(others, gone))
      and every fewer in 0..gone.size {
        not is_within_quota(upload, without(others, in_order[..fewer]))
      }
  } else {
    not is_within_quota(upload, without(others, in_order))
  }

  spares = others.filter(other => may_drop(other)).map(other => other.name)
  prove spares == in_order

  var kept = copy others
  proof filter_all(others, other => not spares[..0].has(other.name))
  for at, spare in spares {
    invariant identical(kept, without(others, spares[..at]))
    invariant every fewer in 0..at {
      not is_within_quota(upload, without(others, spares[..fewer]))
    }

    if fits(upload, kept) { return spares[..at] }
    proof without_one_more(others, spares[..at], spare)
    kept.retain(other => other.name != spare)
  }

  if fits(upload, kept) { spares } else { none }
}

// Dropping a sample would remove its expectation, which an upload must never do.
fn may_drop(example: Example) -> Bool {
  sample.is_recent(example.name) and example.expected is none
}

fn fits(upload: Sample, others: [Example]) -> Bool {
  total_size = others.sum(other => other.sample.message.size) + upload.message.size
  others.size < max_samples and total_size <= max_total_size
}

spec fn is_within_quota(upload: Sample, others: [Example]) -> Bool {
  others.size + 1 <= 200
    and others.sum(other => other.sample.message.size) + upload.message.size <= 16 << 20
}

spec fn spare_names(examples: [Example]) -> [SampleName] {
  examples.filter(it => it.name.starts_with("recent-") and it.expected is none).map(it => it.name)
}

spec fn without(examples: [Example], gone: [SampleName]) -> [Example] {
  examples.filter(it => not gone.has(it.name))
}

proof fn without_one_more(examples: [Example], gone: [SampleName], next: SampleName) {
  claim identical(
    without(examples, gone).filter(it => it.name != next),
    without(examples, gone + [next]),
  )
}
