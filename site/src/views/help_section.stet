// The part of the report that offers changes which have been tried.
import ../rules/age { age_text }
import ../rules/coil { tightness_text, widening_text }
import ../rules/offers { Change, Offer }
import ../rules/trouble { Figures }
import ../state/help
import ../state/playback
import ./figures { FigureChanges }

pub view HelpSection() {
  // The button goes when it's pressed, so the section takes over its focus.
  <section class="help" aria-label="Changes that would help" tabindex="-1">
    <p role="status" class="note">
      match help.progress {
        :unasked => ""
        :trying => "Trying changes, one whole life at a time…"
        :failed => "The changes couldn't be tried. Check your connection, and ask again."
        :found(offers)
          if offers.is_empty() => "Nothing that was tried lowers this life's total. Go to Plan, and press “Show one that works”."
        :found(_) => "Each of these was lived out by itself, in this sea."
      }
    </p>
    match help.progress {
      :unasked | :failed => <button on.click={help.ask()}>"What would help?"</button>
      :trying => <progress aria-label="Trying changes"></progress>
      :found(offers) => for index, offer in offers key index { <OfferCard offer={offer}/> }
    }
  </section>
}

view OfferCard(offer: Offer) {
  <article class="offer">
    <header>
      <h3>{title(offer.change)}</h3>
      <button
        class="small"
        aria-label="Try it: {title(offer.change)}"
        on.click={if help.accept(offer) { Window.focus("verdict") }}
      >
        "Try it"
      </button>
    </header>
    if offer.change is :thickness(_) {
      <p class="note">"Each wall stays in its month, as thin as its deepest food then allows."</p>
    }
    if offer.change is :how_many(_) {
      <p class="note warning">"This respaces and regrades all your walls."</p>
    }
    <FigureChanges before={Figures.of(playback.life)} after={offer.figures}/>
  </article>
}

fn title(change: Change) -> Text {
  match change {
    :thickness(0) => "Thickness: nothing to spare"
    :thickness(spare) => "Thickness: {spare} m to spare"
    :widening(widening) => "Widening: {widening_text(widening)}"
    :tightness(tightness) => "Tightness: {tightness_text(tightness)}"
    :how_many(count) => "How many: {count} walls"
    :one_more(month) if month < 0 =>
      "One more wall in the egg, {(-month).with_noun("month", "months")} before it hatches"
    :one_more(month) => "One more wall at {age_text(month)}"
  }
}

expect title(:tightness(100)) == "Tightness: whorls touch"
expect title(:one_more(-7)) == "One more wall in the egg, 7 months before it hatches"
