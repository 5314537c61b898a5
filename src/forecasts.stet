// The words and the color that the screen gives a forecast.
import extra/tui { Run, Style }
import ./draft { Draft }
import ./offers { Offer }
import ./route { survives }
import ./styles

// Once an earlier move has lost something, no later one is called lossless.
pub fn label(current: Draft, offer: Offer) -> Run {
  proved require if offer.forecast is :tried(harmed) { current.is_forecast(offer.move, harmed) }
  claim result.text.contains("lossless")
    == (offer.forecast is :tried(_)
      and current.is_lossless()
      and every at in 0..current.samples.size { not current.would_harm(offer.move, at) })

  claim if offer.forecast is :tried(harmed) and harmed.size > 0 {
    result.text == "✗ harms {harmed.size}"
  }

  claim if offer.forecast is not :tried(_) { result.text == "not tried" }

  // Green means that the move was tried on every sample, and harms none.
  claim (result.style.color == :green)
    == (offer.forecast is :tried([])
      and every outcome in current.outcomes { outcome is not :held_back(_) })

  // If it says "lossless", the verdict will too, once the move is made.
  claim if result.text.contains("lossless") {
    every sample in current.samples.value { survives(sample, current.moves + [offer.move]) }
  }

  :tried(harmed) = offer.forecast else return not_tried()
  proof draft.forecast_comes_true(current, offer.move, harmed)
  if not harmed.is_empty() {
    prove harmed.has(harmed[0]) and current.would_harm(offer.move, harmed[0])
    return Run { text: "✗ harms {harmed.size}", style: styles.bad }
  }

  if current.is_lossless() { return Run { text: "✓ lossless", style: styles.good } }
  Run { text: "no new harm", style: harmless_style(current) }
}

pub fn label_of_several(current: Draft, several: [Offer]) -> Run {
  if several.all(offer => offer.forecast is not :tried(_)) { return not_tried() }
  safe = several.count(offer => offer.is_safe())
  style = if safe == several.size {
    harmless_style(current)
  } else if safe == 0 {
    styles.bad
  } else {
    styles.lossy
  }

  Run { text: "{safe} of {several.size} safe", style }
}

pub fn held_back_warning(current: Draft) -> Text? {
  count = current.held_back_count()
  if count == 0 { return none }
  "{count.with_noun("sample wasn't", "samples weren't")} tried (held back)"
}

fn not_tried() -> Run { Run { text: "not tried", style: styles.lossy } }

// A move that harms none of the samples that it was tried on may still harm one that's held back.
fn harmless_style(current: Draft) -> Style {
  if current.held_back_count() == 0 { styles.good } else { styles.lossy }
}
