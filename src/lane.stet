// Looks things up in a lane, which is one machine's losses in order of time.
import ./blame { Loss }
import ./span { Span }

// What one column of a lane shows. It's `brief` if the machine stood for under half of it, unless
// that's just the edge of a stop that's long enough to draw.
pub type Mark = clear | brief(Loss) | solid(Loss)

// The loss that a mark holds is the one that takes up most of the slot.
pub fn mark(losses: [Loss], slot: Span) -> Mark {
  // No stop is too brief to leave a mark, and no mark is made up.
  claim if blame.in_order(losses) {
    (result is :clear) == every loss in losses { blame.shared_time(loss.span, slot) == 0 }
  }

  claim if blame.in_order(losses) {
    match result {
      :clear => true
      :brief(loss) => is_largest(loss, losses, slot) and is_too_small(loss, losses, slot)
      :solid(loss) => is_largest(loss, losses, slot) and not is_too_small(loss, losses, slot)
    }
  }

  inside = during(losses, slot)
  largest = inside.max_by(loss => loss.span.overlap(slot)) else return :clear
  lost = inside.sum(loss => loss.span.overlap(slot))
  is_brief = lost * 2 < slot.length() and largest.span.length() < slot.length()
  if is_brief { :brief(largest) } else { :solid(largest) }
}

spec fn is_largest(loss: Loss, losses: [Loss], slot: Span) -> Bool {
  losses.has(loss) and every other in losses {
    blame.shared_time(other.span, slot) <= blame.shared_time(loss.span, slot)
  }
}

spec fn is_too_small(loss: Loss, losses: [Loss], slot: Span) -> Bool {
  width = slot.end - slot.start
  2 * blame.lost_time(losses, slot) < width and loss.span.end - loss.span.start < width
}

// Returns the losses that have any time in common with `span`.
pub fn during(losses: [Loss], span: Span) -> [Loss] {
  claim if blame.in_order(losses) {
    blame.lost_time(result, span) == blame.lost_time(losses, span)
  }

  later = losses[losses.partition_point(loss => loss.span.end <= span.start)..]
  later[..later.partition_point(loss => loss.span.start < span.end)]
}

pub fn loss_at(losses: [Loss], instant: Int) -> Loss? {
  claim if result is some(found) {
    losses.has(found) and found.span.start <= instant < found.span.end
  }

  claim if result is none and blame.in_order(losses) {
    every other in losses { instant < other.span.start or other.span.end <= instant }
  }

  loss = try losses.get(losses.partition_point(other => other.span.end <= instant))
  if loss.span.has(instant) { loss } else { none }
}
